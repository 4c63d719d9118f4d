.sidebar {
  position: sticky;
  top: 0;
  display: flex;
  flex-direction: column;
  gap: 0.8rem;
  height: 100dvh;
  padding: 1.5rem 1rem 1rem;
  background: var(--cover);
  color: #f3efe4;
}

.sidebar p { margin: 0; }
.logo { display: flex; align-items: center; gap: 0.5rem; font: 700 1.1rem var(--font-heading); }
.tagline, .sidebar small { color: #b4c9c2; font-size: 0.8rem; }

nav { display: flex; flex-direction: column; gap: 0.2rem; padding: 3px; overflow: auto; }

nav button {
  display: grid;
  flex: none;
  grid-template-columns: minmax(0, 1fr);
  gap: 0;
  padding: 0.55rem 0.7rem;
  border-radius: 0.5rem;
  text-align: start;
}

nav button:hover { background: #ffffff0f; }
nav button[aria-current] { background: #ffffff1f; }
nav strong { overflow: hidden; text-overflow: ellipsis; }

nav small::before {
  content: "";
  display: inline-block;
  width: 0.5rem;
  height: 0.5rem;
  margin-inline-end: 0.4rem;
  border-radius: 50%;
  background: var(--tone);
}

.new-client { flex: none; border: 1px solid #ffffff40; background: none; }
.tools { display: flex; flex-wrap: wrap; gap: 0.2rem; margin-top: auto; }

@media (max-width: 60rem) {
  .sidebar {
    position: static;
    display: grid;
    grid-template-columns: minmax(0, 1fr) auto;
    gap: 0.4rem;
    height: auto;
    padding: 0.8rem 0.8rem 0.4rem;
  }

  .new-client { grid-area: 1 / 2; }
  nav, .tools { grid-column: 1 / -1; }
  .tagline { display: none; }
  nav { flex-direction: row; }
}
