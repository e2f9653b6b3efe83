.scene {
  --wall: #d5e5dc;
  grid-area: scene;
  overflow: hidden;
  background: var(--wall);
  border-radius: 16px;
  box-shadow: 0 6px 24px #3a1d0830;
}

.weigh { flex: 1; }
.cuts-left { margin: 0; font-size: 1.05rem; font-weight: 700; }
.advice { margin: 0; min-height: 2lh; font-size: 1.05rem; }

/* On a phone the picture is small, and the numbers have to be read to pick the right arrows. */
@media (max-width: 40rem) {
  .numbered :global(:is(.tag, .tag-number)) {
    scale: 1.5;
    transform-box: fill-box;
    transform-origin: center;
  }
}
