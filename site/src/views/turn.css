.turn { display: grid; grid-template-columns: minmax(0, 1fr) 21rem; gap: 1.25rem; align-items: start; }

.scene { --wall: #d5e5dc; background: var(--wall); border-radius: 16px; overflow: hidden; box-shadow: 0 6px 24px #3a1d0830; }

.ticket { display: grid; gap: 0.85rem; padding: 1.1rem 1.25rem; background: var(--paper); border-radius: 16px; box-shadow: 0 2px 10px #3a1d081c; }
.ticket h2 { font-size: 1.5rem; }
.ticket .primary { flex: 1; }
.advice { min-height: 2lh; font-size: 1.05rem; }

@media (max-width: 56rem) {
  .turn { grid-template-columns: minmax(0, 1fr); gap: 0.75rem; }
}
