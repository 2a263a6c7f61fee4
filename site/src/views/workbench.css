.workbench {
  grid-area: workbench;
  display: flex;
  flex-direction: column;
  gap: 14px;
  min-height: 0;
  overflow-y: auto;
  padding: 14px;
  border: 1px solid var(--border);
  border-radius: 14px;
  background: var(--card);
}

h2 { margin: 0; font-size: 1rem }
small { color: var(--muted-foreground) }

.looseness { display: grid; grid-template-columns: 1fr auto; gap: 4px; align-items: baseline }
.looseness input { grid-column: 1 / -1 }
