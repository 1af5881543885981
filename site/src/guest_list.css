.guests { display: grid; gap: 0.75rem; margin: 0; padding: 0; list-style: none }
.guests li { display: grid; grid-template-columns: auto minmax(0, 1fr) auto; gap: 0.75rem; align-items: center }

/* There's a pip for each portion that someone wants, which is filled once the order covers it. */
.fullness { display: flex; flex-wrap: wrap; align-items: center; gap: 3px }
.pip { width: 0.65rem; height: 0.65rem; border: 1.5px solid var(--muted-foreground); border-radius: 50% }
.pip.filled { border-color: var(--fed); background: var(--fed) }
.served { margin-inline: 0.25rem }

.first-invitation { border-color: var(--primary) }
