p { margin: 0; }

header, .about {
  display: flex;
  align-items: baseline;
  justify-content: space-between;
  gap: 0.5rem;
}

ul { margin: 0.5rem 0 0.75rem; padding: 0; list-style: none; }

li {
  margin: 0;
  padding-block: 0.55rem;
  border-top: 1px solid var(--border);
  overflow-wrap: anywhere;
}

.date, .about button { flex: none; }
.state, .borrowing, .about button { font-size: 0.88rem; }

.slots { display: flex; gap: 3px; margin-block: 0.35rem; }

.slots span {
  width: 0.85rem;
  height: 1.6rem;
  border: 1.5px dashed var(--input);
  border-radius: 2px;
}

.slots .arrived { border: none; background: currentColor; }
.slots .on-order { border: 1.5px solid currentColor; }

.slots .on-way {
  border: 1.5px solid currentColor;
  background: repeating-linear-gradient(135deg, currentColor 0 1.5px, transparent 1.5px 5px);
}
