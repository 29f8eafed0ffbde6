.help { width: min(42rem, 100% - 2rem); max-width: none; }
h2 { outline: none; }
h3 { margin: 1rem 0 0.25rem; font-size: 1rem; }
p, ul { margin: 0.25rem 0; }
ul { padding-inline-start: 1.2rem; }

footer {
  display: flex;
  flex-wrap: wrap;
  justify-content: space-between;
  gap: 0.5rem;
  margin-top: 1rem;
}
