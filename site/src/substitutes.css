.offers {
  display: grid;
  grid-template-columns: repeat(auto-fit, minmax(min(20rem, 100%), 1fr));
  gap: 0.5rem;
  margin: 0;
  padding: 0;
}

li, .lost { display: flex; align-items: center; justify-content: space-between; gap: 0.8rem; margin: 0; }
li { padding: 0.6rem 0.8rem; border: 1px solid var(--border); border-radius: 0.5rem; background: var(--card); }
li div { display: grid; overflow-wrap: anywhere; }
li button { flex: none; }

small, .none, .lost { margin: 0; color: var(--muted-foreground); }
.effect { color: var(--tone); font-size: 0.85rem; font-weight: 700; }
