.key {
  display: grid;
  grid-template-columns: repeat(6, 1fr);
  gap: 0.5rem;
  margin: 0;
  padding: 0.6rem 0.75rem 0.3rem;
  list-style: none;
}

li {
  margin: 0;
  padding-bottom: 0.15rem;
  border-bottom: 4px solid var(--status);
  border-radius: 0 0 2px 2px;
  font-size: min(0.86rem, 1.6cqi);
  white-space: nowrap;
}

strong { font-size: 1rem; font-variant-numeric: tabular-nums; }

@container (width < 46rem) {
  .key { grid-template-columns: repeat(3, 1fr); }
  li { font-size: 0.86rem; }
}

@container (width < 28rem) {
  .key { grid-template-columns: repeat(2, 1fr); }
}
