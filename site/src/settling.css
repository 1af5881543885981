.columns { --gap: 1rem; align-items: stretch }
.card { --gap: 0.6rem; align-content: start }
.lines { white-space: pre-line; line-height: 1.8 }
