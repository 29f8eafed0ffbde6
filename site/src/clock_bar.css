.clock { display: flex; align-items: center; gap: 0.5rem; }

.now {
  display: flex;
  align-items: baseline;
  justify-content: end;
  gap: 0.5rem;
  margin: 0;
  white-space: nowrap;
}

.now strong { font: 700 1.15rem var(--font-heading); }
.now span { min-width: 2.9em; }
.run { min-width: 5.75rem; }

@media (width < 40rem) {
  .clock { width: 100%; gap: 0.3rem; }
  .clock > button { min-width: 0; padding-inline: 0.6rem; }
  .now { flex: 1; flex-direction: column; gap: 0; line-height: 1.2; }
}
