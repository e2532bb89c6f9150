section { outline: none }

.example {
  padding: 0.5rem 0.75rem;
  border-radius: var(--radius);
  background: var(--selected);
}

.opening {
  display: grid;
  gap: 0.5rem;
  padding-top: 0.85rem;
  border-top: 1px solid var(--border);
}

.naming, .sizes { display: grid; gap: 0.5rem }
.naming { grid-template-columns: auto minmax(0, 1fr) auto auto; align-items: center }
.naming input:not(:placeholder-shown) { font-weight: 600 }
.sizes { grid-template-columns: minmax(0, 1fr) minmax(0, 1fr) 5rem; align-items: start }

.post {
  display: grid;
  gap: 0.5rem;
  padding: 0.6rem 0.75rem;
  border-radius: var(--radius);
  background: var(--muted);
  font-size: 0.8125rem;
}

.post p { margin: 0 }
