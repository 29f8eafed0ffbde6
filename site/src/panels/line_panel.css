p { margin: 0; }

.chips { display: grid; grid-template-columns: repeat(9, 1fr); gap: 4px; margin-top: 0.6rem; }

.chips button {
  padding: 0.1rem 0;
  border-bottom: 4px solid var(--status);
  border-radius: 4px 4px 2px 2px;
  background: color-mix(in srgb, var(--status) 25%, transparent);
  font-size: 0.86rem;
  text-align: center;
}

.chips button:hover { background: color-mix(in srgb, var(--status) 50%, transparent); }

form { display: grid; grid-template-columns: 1fr auto auto; gap: 0.4rem; margin-block: 0.75rem; }
form > * { width: 100%; min-width: 0; margin: 0; }

.line { margin: 0; padding: 0; list-style: none; }

li {
  display: flex;
  align-items: start;
  gap: 0.5rem;
  margin: 0;
  padding-block: 0.4rem;
  border-top: 1px solid var(--border);
}

.place {
  flex: none;
  width: 2.7em;
  color: var(--muted-foreground);
  font-variant-numeric: tabular-nums;
  font-size: 0.86rem;
  line-height: 1.5rem;
}

.who { flex: 1; min-width: 0; overflow-wrap: anywhere; }
.who small { color: var(--muted-foreground); }

.progress, .passes { font-size: 0.88rem; }
.borrowed { font-size: 0.8rem; }
.status-none { --status: transparent; }
.status-none .progress { color: var(--muted-foreground); }

.progress::before {
  content: "";
  display: inline-block;
  width: 0.65em;
  height: 0.65em;
  margin-inline-end: 0.45em;
  border-radius: 50%;
  background: var(--status);
}

.status-none .progress::before { box-shadow: inset 0 0 0 1px currentColor; }
.borrowed, .passes { padding-inline-start: 1.1em; color: var(--muted-foreground); }
.rushed { padding-inline-start: 1em; }
.held-up { display: block; color: var(--warning); font-size: 0.88rem; }
.rush { flex: none; }
.at-limit { color: var(--warning); font-weight: 600; }
