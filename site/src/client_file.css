.client-heading, .parts { display: flex; flex-wrap: wrap; align-items: center; justify-content: space-between; gap: 0.8rem; }
h1 { margin: 0; font-size: 2rem; overflow-wrap: anywhere; }

.facts { display: flex; flex-wrap: wrap; margin: 0; padding: 0; color: var(--muted-foreground); list-style: none; }
.facts li { margin: 0; }
.facts li:not(:last-child)::after { content: "·"; margin-inline: 0.5rem; }

.part { display: grid; grid-template-columns: minmax(0, 1fr); gap: 1rem; margin: 0; padding: 0; }
.dates { max-width: 100%; height: auto; background: var(--tray); text-align: start; white-space: normal; }
