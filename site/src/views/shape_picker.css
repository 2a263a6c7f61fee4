.shapes { display: grid; grid-template-columns: repeat(6, auto); gap: 2px }
button { display: grid; justify-items: center; padding: 5px 3px 3px; border-radius: 8px; font-size: 0.72rem }
button:hover { background: var(--muted) }
button[aria-pressed="true"] { background: var(--muted); box-shadow: inset 0 0 0 1.5px var(--primary) }

.sketch { display: grid; place-items: center; width: 42px; height: 42px; font-size: 1.25rem; color: var(--primary-text) }
path { stroke: currentColor; stroke-width: 13; stroke-linecap: round }

@media (max-width: 370px) {
  .shapes { grid-template-columns: repeat(3, 1fr) }
}

@media (min-width: 1200px) and (max-height: 940px) {
  button { padding-block: 2px 1px }
  .sketch { height: 32px }
}
