.welcome {
  display: grid;
  grid-template-columns: repeat(auto-fit, minmax(min(20rem, 100%), 27rem));
  place-content: center;
  align-items: center;
  gap: 2rem 4rem;
  min-height: 100dvh;
  padding: 1.5rem;
  background: var(--tint);
}

.mark { color: var(--primary-text) }
.mark :global(svg) { width: 3.5rem; height: 3.5rem }
h1 { font-size: clamp(2rem, 6vw, 3.25rem); line-height: 1.05 }
p { font-size: 1.15rem }
li { margin-block: 0.4rem }
li::marker { color: var(--primary-text); font-weight: 700 }
