.verdict {
  display: flex;
  align-items: center;
  justify-content: space-between;
  gap: 1rem 2rem;
}

h2 { margin: 0; font-size: 1.6rem; }
.verdict p { margin: 0.25rem 0 0; color: var(--muted-foreground); }

.stamp {
  flex: none;
  padding: 0.3rem 0.8rem;
  border: 4px double;
  border-radius: 0.5rem;
  color: var(--tone);
  font-weight: 700;
  letter-spacing: 0.12em;
  text-transform: uppercase;
  rotate: -4deg;
}

@media (prefers-reduced-motion: no-preference) {
  .tone-good .stamp { animation: press 250ms ease-in; }
}

@keyframes press {
  from { scale: 1.8; opacity: 0; }
}

ul { display: grid; gap: 0.5rem; margin: 0; padding: 0; list-style: none; }
ul:empty { display: none; }
li, li p { margin: 0; }

.advice li { display: flex; align-items: baseline; gap: 0.7rem; }

.verb {
  flex: 0 0 4.6rem;
  padding: 0.1rem 0;
  border-radius: 0.3rem;
  background: color-mix(in srgb, currentColor 12%, transparent);
  font-size: 0.8rem;
  font-weight: 700;
  text-align: center;
}

.verb-apply { color: var(--blue); }
.verb-delay { color: var(--amber); }
.verb-chase { color: var(--red); }

.problems > li {
  display: grid;
  gap: 0.6rem;
  padding: 0.8rem 1rem;
  border-radius: 0.6rem;
  background: color-mix(in srgb, var(--red) 7%, var(--card));
}

.problems button { max-width: 100%; height: auto; text-align: start; white-space: normal; }
.problems, .advice p { overflow-wrap: anywhere; }

@media (max-width: 40rem) {
  .verdict { flex-direction: column-reverse; align-items: start; }
  h2 { font-size: 1.3rem; }
  .stamp { font-size: 0.8rem; }
}
