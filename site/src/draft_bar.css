/* It's laid out last, so that no control moves from under the pointer when it appears. */
.draft-bar {
  position: sticky;
  bottom: 0.5rem;
  z-index: 5;
  order: 1;
  display: flex;
  flex-wrap: wrap;
  align-items: center;
  gap: 0.25rem 1.25rem;
  margin-bottom: 0.5rem;
  padding: 0.4rem 1rem;
  border: 2px solid var(--primary-text);
  border-radius: 12px;
  background: var(--card);
  box-shadow: 0 2px 16px #0004;
  anchor-name: --draft-bar;
}

strong { flex: 1; }

ul {
  display: flex;
  flex-wrap: wrap;
  gap: 0 1.25rem;
  margin: 0;
  padding: 0;
  list-style: none;
}

li { margin: 0; }
.buttons { display: flex; gap: 0.5rem; }

@media (width >= 64rem) {
  strong:has(+ ul) { flex: none; }
  ul { flex: 1; }
}

@media (width < 64rem) {
  .draft-bar { column-gap: 0.5rem; padding-inline: 0.6rem; }
  ul { order: -1; width: 100%; font-size: 0.8rem; line-height: 1.35; }
}
