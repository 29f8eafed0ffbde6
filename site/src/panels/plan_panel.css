.plan { display: grid; gap: 0.5rem; }
.plan p { margin: 0; }
.van-days { display: grid; gap: 4px; }

.week { display: grid; grid-template-columns: 5.2em repeat(7, 1fr); gap: 4px; align-items: center; }
.week span { color: var(--route); font-weight: 600; }

.week button {
  min-height: 1.9rem;
  padding: 0;
  border-radius: 6px;
  background: var(--secondary);
  color: var(--muted-foreground);
  font-size: 0.8rem;
  text-align: center;
}

.week button:hover { box-shadow: inset 0 0 0 1.5px var(--route); }

.week button[aria-pressed="true"] {
  background: var(--route);
  color: var(--card);
  font-weight: 700;
}

.slider { gap: 0.1rem; }
.slider span { display: flex; justify-content: space-between; gap: 0.5rem; font-weight: 400; }
.slider input { width: 100%; max-width: none; margin: 0; }
