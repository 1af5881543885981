.line { display: grid; grid-template-columns: minmax(0, 1fr); gap: 0.5rem }
.line h3 { font-size: 1.05rem }
.servings { display: flex; flex-flow: row wrap; gap: 3px }

.servings > div {
  display: flex;
  flex-basis: 0;
  align-items: center;
  gap: 0.5rem;
  min-width: fit-content;
  padding: 0.3rem 0.75rem;
  border: 1px solid var(--border);
  border-radius: 2rem;
  background: var(--card);
}

.servings :global(.avatar) { margin-inline-start: -0.45rem }
.servings > .spare { border: 1px dashed var(--muted-foreground); background: none; color: var(--muted-foreground) }
