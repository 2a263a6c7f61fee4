.stunts { grid-area: stunts; display: flex; gap: 6px }

/* Its two words are on two lines, to leave the stunts their room. */
button { flex: none; width: min-content; height: auto; padding-inline: 6px; line-height: 1.25; white-space: normal }

ul {
  flex: 1;
  display: grid;
  grid-template-columns: repeat(6, 1fr);
  gap: 6px;
  margin: 0;
  padding: 0;
  list-style: none;
}

li { margin: 0; padding: 6px; border: 1px dashed var(--border); border-radius: 10px }
strong { display: flex; gap: 5px; align-items: center; font-size: 0.8125rem; white-space: nowrap }
small { display: block; color: var(--muted-foreground); font-size: 0.75rem; line-height: 1.25 }
.done { border: 1px solid var(--primary); background: color-mix(in srgb, var(--primary) 12%, transparent) }
.done strong { color: var(--primary-text) }

@media (max-width: 1180px) { ul { grid-template-columns: repeat(3, 1fr) } }
@media (max-width: 600px), (min-width: 660px) and (max-width: 860px) and (max-height: 480px) {
  .stunts { flex-direction: column }
  ul { grid-template-columns: repeat(2, 1fr) }
  button { width: auto; padding-block: 8px }
}
