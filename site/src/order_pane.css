.line { display: grid; grid-template-columns: minmax(0, 1fr); gap: 0.5rem }
.line h3 { font-size: 1.05rem }
.servings { display: flex; flex-flow: row wrap; gap: 3px }

.servings .badge {
  flex-basis: 0;
  justify-content: center;
  min-width: fit-content;
  height: auto;
  padding: 0.4rem 0.6rem;
  border-radius: 0.4rem;
  font-size: 0.85rem;
  white-space: normal;
}

.spare { border: 1px dashed var(--muted-foreground); background: none; color: var(--muted-foreground) }
