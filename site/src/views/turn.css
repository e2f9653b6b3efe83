.scene {
  --wall: #d5e5dc;
  grid-area: scene;
  overflow: hidden;
  background: var(--wall);
  border-radius: 16px;
  box-shadow: 0 6px 24px #3a1d0830;
}

.ticket .primary { flex: 1; }
.advice { min-height: 2lh; font-size: 1.05rem; }
