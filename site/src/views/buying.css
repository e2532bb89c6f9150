.item { display: grid; padding-block: 0.25rem }
.item strong { font-weight: 600 }
.item small { color: var(--muted-foreground) }
.to-buy { font-size: 1.25rem; font-weight: 700 }
