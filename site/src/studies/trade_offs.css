.sweep {
  display: flex;
  gap: 2px;
  overflow-x: auto;
  font-size: 0.86rem;
  font-variant-numeric: tabular-nums;
}

.row-names, .setting {
  display: grid;
  grid-template: 14rem 1.8rem 2.4rem / 100%;
  gap: 0;
  align-items: center;
}

.row-names { flex: 0 0 7.5rem; color: var(--muted-foreground); line-height: 1.2; }

.setting {
  flex: 1 0 3.1rem;
  padding: 0;
  border-radius: 8px;
  font-size: inherit;
  text-align: center;
}

.setting:hover { background: var(--muted); }

.setting[aria-pressed="true"] {
  background: var(--selected);
  box-shadow: inset 0 0 0 2px var(--primary-text);
}

.pile {
  display: flex;
  flex-direction: column-reverse;
  justify-self: center;
  width: min(70%, 3.5rem);
  height: 100%;
}

.pile span { flex: none; background: var(--status); transition: height 250ms; }
.value { font: 700 1.1rem var(--font-heading); }
