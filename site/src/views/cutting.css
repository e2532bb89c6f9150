.sheets {
  display: grid;
  grid-template-columns: repeat(auto-fill, minmax(min(100%, 21rem), 1fr));
  gap: 1rem;
}

/* What no piece covers is left over, and shows as hatching. */
svg {
  outline: 1px solid #b9a888;
  background: repeating-linear-gradient(135deg, #f6efe0 0 6px, #e3d7bf 6px 7px);
  print-color-adjust: exact;
}

.cut line { stroke: #26211b; stroke-width: 2; stroke-dasharray: 7 4 }
.cut circle { fill: #26211b }
.cut text { fill: white; font-weight: 700 }
.chosen-board { fill: #0b8e9833; stroke: #0b8e98; stroke-width: 4 }

ol { margin: 0 -0.4rem; padding: 0; list-style: none }
li { margin: 0 }

li button {
  display: flex;
  align-items: center;
  gap: 0.5rem;
  width: 100%;
  padding: 0.3rem 0.4rem;
  border-radius: var(--radius);
  text-align: start;
}

li button:hover { background: var(--muted) }
li button[aria-pressed="true"] { background: var(--selected) }

.step { flex: 1; line-height: 1.3 }
.step strong { font-weight: 600 }
.step small { display: block; color: var(--muted-foreground) }

.step-number {
  display: grid;
  flex: none;
  place-items: center;
  width: 1.4rem;
  height: 1.4rem;
  border-radius: 50%;
  background: var(--foreground);
  color: var(--background);
  font-size: 0.75rem;
  font-weight: 700;
  print-color-adjust: exact;
}

@media print {
  .sheets { grid-template-columns: 1fr 1fr }
  .chosen-board { display: none }
}
