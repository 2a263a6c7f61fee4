.errand { display: grid; gap: 2px }
.row { --gap: 6px }
h2 { margin-right: 4px }
small { color: var(--muted-foreground); font-variant-numeric: tabular-nums }
