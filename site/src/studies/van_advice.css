ol { margin: 0; padding: 0; list-style: none; }

li {
  display: flex;
  flex-wrap: wrap;
  align-items: center;
  gap: 0.25rem 1.25rem;
  margin: 0 0 0.9rem;
  padding-inline-start: 0.75rem;
  border-inline-start: 4px solid var(--route);
}

strong { flex: 1 1 100%; }
dl { display: flex; flex-wrap: wrap; gap: 0.25rem 1.25rem; margin: 0; }
dl div { display: block; }
dt { color: var(--muted-foreground); font-size: 0.82rem; font-weight: 400; }
dd { margin: 0; font-weight: 600; font-variant-numeric: tabular-nums; }
progress { width: min(100%, 20rem); }
