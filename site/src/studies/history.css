h3 { margin: 1rem 0 0.25rem; font-size: 1rem; }
.recent-figures { display: block; margin: 0; }
.recent-figures div { display: flex; justify-content: space-between; padding-block: 0.16rem; }
dt { color: inherit; }
dd { margin: 0; font-weight: 600; font-variant-numeric: tabular-nums; }

.history {
  display: flex;
  padding-inline-end: 1rem;
  color: var(--muted-foreground);
  font-size: 0.78rem;
}

.scale {
  display: flex;
  flex-direction: column;
  justify-content: space-between;
  height: 15rem;
  margin: 0.5rem 0.4rem 0 0;
  line-height: 1rem;
  text-align: end;
}

.day {
  display: grid;
  flex: 1;
  grid-template: 1rem 14rem 1rem 1rem / 100%;
  min-width: 0;
  line-height: 1rem;
}

.day > span { display: flex; justify-content: center; white-space: nowrap; }
.day:hover .layers { filter: brightness(0.88); }
.day:focus-visible { z-index: 1; }
.layers { display: flex; flex-direction: column-reverse; margin-inline-end: 8%; }
.layers span { background: var(--status); }
.mark:not(.danger) { color: var(--foreground); }
li .mark { margin-inline-end: 0.35em; }

@media (width < 40rem) {
  .layers { margin: 0; }
}
