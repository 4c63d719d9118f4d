.length { display: grid; grid-template-columns: 4.2rem minmax(0, 1fr); align-items: end; gap: 0.3rem; }
.length :is(input, select) { width: 100%; min-width: 0; }
.length :global(.field-error) { grid-column: 1 / -1; order: 1; }
