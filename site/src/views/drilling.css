article { display: grid; align-items: start; gap: 0.5rem 1.75rem }
header { grid-column: 1 / -1 }
h3 { overflow-wrap: anywhere }
.seam-note { margin: 0 }
h4 { margin: 0; font-size: 1rem }
ul { margin: 0.25rem 0 0 }
svg { width: 100%; max-width: 20rem; justify-self: center }

@media (min-width: 40rem) {
  article { grid-template-columns: minmax(0, 1fr) minmax(0, 2fr) }
}

/* The figures look like the tape that they're read from. */
dl { display: flex; flex-wrap: wrap; gap: 0.2rem 0; margin: 0 }
dt { width: 100%; margin-top: 0.5rem; color: var(--muted-foreground); font-weight: 400 }

dd {
  min-width: 2.75rem;
  margin: 0;
  padding: 0.55rem 0.7rem 0.1rem;
  background:
    linear-gradient(#26211b 0 0) 50% 0 / 2px 0.5rem no-repeat,
    #ffd84d;
  color: #26211b;
  font-weight: 600;
  text-align: center;
  print-color-adjust: exact;
}

.anchor { --color: #26211b }
.screw { --color: #d0431f }
svg circle { fill: var(--color) }
svg .support { fill: #8a653555 }
svg .hole { fill: none; stroke: #6b4d26; stroke-dasharray: 5 4 }
.dimension { fill: var(--foreground) }

.legend {
  --gap: 0.25rem 1.25rem;
  width: fit-content;
  padding: 0.4rem 0.85rem;
  border-radius: var(--radius);
  background: #f1d5a2;
  color: #26211b;
  print-color-adjust: exact;
}

.legend span { display: inline-flex; align-items: center; gap: 0.4rem }
.legend span::before { content: ""; width: 0.65rem; height: 0.65rem }
.legend :is(.anchor, .screw)::before { border-radius: 50%; background: var(--color) }
.legend .support::before { width: 1.25rem; background: #8a653577 }
.legend .hole::before { width: 1.25rem; border: 1px dashed #6b4d26 }
