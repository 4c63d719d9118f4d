.board { display: grid; grid-template-columns: repeat(4, minmax(0, 1fr)); gap: 0.7rem; }

.tray {
  position: relative;
  display: flex;
  flex-direction: column;
  gap: 0.5rem;
  padding: 0.5rem;
  border-top: 3px solid var(--stage);
  border-radius: 0.3rem 0.3rem 0.7rem 0.7rem;
  background: var(--tray);
}

h2 { margin: 0.1rem 0.3rem; color: var(--stage); font: 700 0.95rem var(--font-sans); }
h2 span { margin-inline-start: 0.2rem; color: var(--muted-foreground); font-weight: 400; }

/* The hint lies over its empty list, so that a card can be dropped on it. */
.hint {
  position: absolute;
  inset: 3.2rem 0 auto;
  margin: 0;
  color: var(--muted-foreground);
  font-size: 0.85rem;
  text-align: center;
  pointer-events: none;
}

.cards { flex: 1; min-height: 3rem; }
.tray :global(.sortable-row) { position: relative; padding: 0; border-radius: 0.5rem; }

/* The handle sits beside the card's menu, which leaves the card's full width for its words. */
.tray :global(.sortable-handle) { position: absolute; inset: auto 2.2rem 0.45rem auto; }

article {
  flex: 1;
  min-width: 0;
  padding: 0.65rem 0.75rem;
  border-radius: 0.5rem;
  background: var(--card);
  box-shadow: 0 1px 2px #0002;
}

article.troubled { box-shadow: inset 0 0 0 1.5px var(--red); }
article p { margin: 0; }
h3 { margin: 0.1rem 0 0.15rem; font-size: 0.95rem; line-height: 1.25; }

.purpose {
  display: flex;
  justify-content: space-between;
  gap: 0.5rem;
  color: var(--muted-foreground);
  font-size: 0.75rem;
  overflow-wrap: anywhere;
}

.cost { flex: none; }
.terms { color: var(--muted-foreground); font-size: 0.75rem; }

.captions { margin-top: 0.45rem; font-size: 0.85rem; }
.captions p:not(.tone-quiet) { color: var(--tone); font-weight: 700; }

footer { display: flex; align-items: center; margin: 0.5rem -0.3rem 0 0; }

@media (max-width: 74rem) {
  .board { grid-template-columns: repeat(2, minmax(0, 1fr)); }
}

@media (max-width: 34rem) {
  .board { grid-template-columns: minmax(0, 1fr); }
}
