.errands { width: min(46rem, 100vw - 24px); max-width: none }
header { display: flex; align-items: center; justify-content: space-between; margin: 0 }
h2 { margin: 0 }
p { margin: 0 0 12px; color: var(--muted-foreground) }

ol { display: grid; grid-template-columns: repeat(auto-fill, minmax(7.25rem, 1fr)); gap: 8px; margin: 0; padding: 0; list-style: none }
li { margin: 0 }
.tile { display: grid; justify-items: center; width: 100%; padding: 8px 4px; border: 1px solid var(--border); border-radius: 10px }
.tile:hover { background: var(--muted) }
.tile[aria-current="true"] { box-shadow: 0 0 0 2px var(--primary) }
strong { font: bold 1.4rem var(--font-heading) }
.facts { display: grid; justify-items: center }
small { color: var(--muted-foreground) }
