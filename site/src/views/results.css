.results { grid-area: scene; grid-template-columns: minmax(0, 1fr); gap: 1.1rem; }
.results h2 { font-size: clamp(1.5rem, 5vw, 2.1rem); }

.tray { display: flex; flex-wrap: wrap; justify-content: center; gap: 0.6rem; }

.tray button {
  display: grid;
  flex: 0 1 calc(25% - 0.5rem);
  gap: 0.1rem;
  padding: 0.7rem 0.5rem;
  background: var(--background);
  border-radius: 12px;
  text-align: center;
}

.tray button:hover { box-shadow: 0 0 0 2px #c27a2c; }
.picture { height: 5rem; color: #c27a2c; }
.cuts { stroke: var(--background); stroke-width: 3; vector-effect: non-scaling-stroke; }

@media (max-width: 40rem) {
  .tray button { flex-basis: calc(50% - 0.3rem); }
  .picture { height: 3.5rem; }
}
