.titles {
  display: grid;
  grid-template-columns: repeat(10, minmax(0, 1fr));
  gap: 0.4rem;
  padding: 0.6rem 0.75rem 0.75rem;
}

.cover {
  display: flex;
  flex-direction: column;
  align-items: center;
  justify-content: space-between;
  height: 5.25rem;
  padding: 0.7rem 0.2rem 0.4rem 0.5rem;
  border-radius: 2px 6px 6px 2px;
  background-image: linear-gradient(90deg, #0005 5px, #fff3 5px 6px, #0003 6px);
  color: #fff;
  text-align: center;
  transition: translate 150ms, opacity 150ms;
}

.cover:hover, .cover[aria-pressed="true"] { translate: 0 -4px; opacity: 1; }
.cover[aria-pressed="true"] { box-shadow: 0 0 0 2px var(--card), 0 0 0 4px var(--foreground); }
.dimmed { opacity: 0.6; }

/* The type shrinks with the covers. In a wider font than usual, a long title breaks instead. */
strong {
  max-width: 100%;
  font: 700 min(0.95rem, 1.5cqi)/1.15 var(--font-heading);
  hyphens: auto;
  overflow-wrap: anywhere;
}

small { color: inherit; font-size: 0.75rem; white-space: nowrap; }

@container (width < 46rem) {
  .titles { grid-template-columns: repeat(5, minmax(0, 1fr)); }
  .cover { height: 4.5rem; }
  strong { font-size: min(0.95rem, 3.05cqi); }
}

@container (width < 28rem) {
  .titles { gap: 0.3rem; padding-inline: 0.5rem; }
  .cover { padding-inline: 0.4rem 0.15rem; }
  small { font-size: min(0.75rem, 3.3cqi); }
}
