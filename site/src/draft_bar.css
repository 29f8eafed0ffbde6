/* It's laid out last, so that no control moves from under the pointer when it appears. */
.draft-bar {
  position: sticky;
  bottom: 0.5rem;
  z-index: 5;
  order: 1;
  display: flex;
  align-items: center;
  justify-content: space-between;
  gap: 0.25rem 1rem;
  margin-bottom: 0.5rem;
  padding: 0.5rem 1rem;
  border: 2px solid var(--primary-text);
  border-radius: 12px;
  background: var(--card);
  box-shadow: 0 2px 16px #0004;
}

.buttons { display: flex; gap: 0.5rem; }
