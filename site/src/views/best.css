.best { display: inline-flex; gap: 4px; align-items: center; font-size: 0.8125rem; font-weight: 600 }
.muted { font-weight: normal }
.star { fill: var(--tight); color: #a87400; font-size: 1rem }
