.seam {
  display: grid;
  grid-template-columns: repeat(auto-fit, minmax(max(9.75rem, 40%), 1fr));
  align-items: start;
  gap: 0.5rem;
  padding: 0.6rem 0.75rem;
  border-radius: var(--radius);
  background: var(--muted);
  font-size: 0.8125rem;
}

p { margin: 0 }
.also-kept { grid-column: 1 / -1; font-weight: 600 }
.presses { display: grid; gap: 0.5rem }
button { background: var(--card); border: 1px solid var(--border) }
