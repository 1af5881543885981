.guests { display: grid; gap: 0.75rem; margin: 0; padding: 0; list-style: none }
.guests li { display: grid; grid-template-columns: auto minmax(0, 1fr) auto; gap: 0.75rem; align-items: center }
