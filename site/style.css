@import "stet/look";

/* The build works out the page's colors from this one, which is paprika. */
@palette { color: #c2410c; gray: warm }

:root {
  --radius: 0.75rem;
  --font-heading: "Iowan Old Style", "Palatino Linotype", Palatino, Georgia, serif;
  --fed: light-dark(#3d7a35, #8fce84);
  --tint: color-mix(in oklab, var(--primary) 8%, var(--background));
}

h1 { font-size: 2rem }
h2 { font-family: var(--font-heading); font-size: 1.4rem }
h1, h2, h3, li, p { overflow-wrap: anywhere }

.centered { width: 100%; max-width: 32rem; margin-inline: auto }
.alert { max-width: none }
td button.icon { width: 2.25rem; height: 2.25rem; margin: 0 }
.tight { --gap: 0.4rem }
.pair { display: grid; grid-template-columns: 1fr 1fr; gap: 1rem }
.one-line { overflow: hidden; text-overflow: ellipsis; white-space: nowrap }

/* A name with a line of small print under it. */
.titled { display: grid; gap: 0.1rem; min-width: 0 }
.titled b { font-weight: 600 }
.titled small { color: var(--muted-foreground); font-weight: 400 }

/* A main column and a narrow one, which goes below it on a phone. */
.with-side { display: grid; grid-template-columns: minmax(0, 1fr); gap: 2rem; align-items: start }
@media (min-width: 56rem) { .with-side { grid-template-columns: minmax(0, 1fr) 21rem } }

/* A grid of cards, each of which is a link. */
.tiles { display: grid; grid-template-columns: repeat(auto-fill, minmax(min(18rem, 100%), 1fr)); gap: 1rem }
.tiles > a { --gap: 0.4rem; align-content: start; color: inherit; text-decoration: none }
.tiles > a:hover { border-color: var(--primary); background: var(--tint) }

.sign-in { width: 100%; max-width: 24rem; margin-inline: auto }
.signed-out { visibility: hidden }
.sign-in-again { width: 26rem; border: 0; background: none; box-shadow: none }
.sign-in-again[open] { display: grid; gap: 1rem }
.sign-in-again > .row { order: -1 }
.sign-in-again::backdrop { background: var(--background) }
fieldset[name=code] { display: contents }
