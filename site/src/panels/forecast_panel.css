.forecast { margin-top: 0.75rem; padding-top: 0.75rem; border-top: 1px solid var(--border); }
header { display: flex; align-items: baseline; justify-content: space-between; gap: 0.5rem; }

dl { display: block; margin: 0.25rem 0 0; transition: opacity 150ms; }
.stale dl { opacity: 0.45; }

.figure { display: flex; flex-wrap: wrap; align-items: baseline; padding-block: 0.16rem; }
dt { flex: 1; color: var(--foreground); font-weight: 400; }
dd { margin: 0; font-variant-numeric: tabular-nums; }
.amount { font-weight: 600; }
.figure-unread .amount { font: 700 1.7rem/1.1 var(--font-heading); }

.change { width: 3.6em; text-align: end; }

.bars {
  display: grid;
  grid-template-columns: 3em 1fr;
  gap: 3px;
  align-items: center;
  width: 100%;
  margin-block: 0.25rem;
}

.bars small { color: var(--muted-foreground); }
.bar { display: flex; height: 1.2rem; }

.bar span {
  background: var(--status);
  box-shadow: inset -1px 0 var(--card);
  color: #17140c;
  font-size: 0.78rem;
  font-weight: 600;
  line-height: 1.2rem;
  text-align: center;
  transition: width 250ms;
}

.bar span:first-child { border-radius: 4px 0 0 4px; }
.bar span:last-child { border-radius: 0 4px 4px 0; }
