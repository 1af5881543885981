.needs { display: grid; gap: 1rem; align-items: start }
@media (min-width: 36rem) { .needs { grid-template-columns: 10rem minmax(0, 1fr) } }
@media (min-width: 36rem) { .limit small { margin-top: 1.9rem } }

.dishes { display: grid; grid-template-columns: repeat(auto-fill, minmax(14rem, 1fr)); gap: 0.75rem }
.dish { display: flex; flex-direction: column; gap: 0.25rem; padding: 1rem }
.dish h3, .dish p { margin: 0 }
.dish h3 { font-size: 1.1rem }
.dish .alert { padding: 0.4rem 0.6rem; font-size: 0.875rem }
.answers { display: grid; grid-template-columns: 1fr 1fr; gap: 0.5rem; margin-top: auto; padding-top: 0.6rem }
.answers button { padding-inline: 0.5rem }

.accepted { border-color: var(--fed); background: color-mix(in oklab, var(--fed) 7%, var(--card)) }
.accepted [aria-pressed=true] { border-color: var(--fed); background: var(--fed); color: var(--background) }
.refused { background: var(--muted); color: var(--muted-foreground) }
.refused [aria-pressed=true] { background: var(--muted-foreground); color: var(--background) }
