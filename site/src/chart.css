figure { --names: 13.5rem; margin: 0; }

.plot { position: relative; padding: 2.7rem 0 1.4rem; }
.backdrop { position: absolute; inset: 0 0 0 var(--names); }

ul { display: grid; gap: 0.35rem; margin: 0; padding: 0; list-style: none; }
li { display: grid; grid-template-columns: var(--names) minmax(0, 1fr); align-items: center; margin: 0; }

.name {
  position: relative;
  padding-inline-end: 0.6rem;
  font-size: 0.85rem;
  line-height: 1.25;
  overflow-wrap: anywhere;
}

.blamed { color: var(--red); }
.blamed .name { font-weight: 700; }

.track { position: relative; height: 1.45rem; font-size: 0.75rem; line-height: 1.45rem; }
.track em { display: block; border: 1px dashed; border-radius: 0.3rem; text-align: center; }

.bar { position: absolute; inset-block: 0; min-width: 2px; overflow: clip; container-type: inline-size; }
.bar span { display: block; margin-top: -1px; padding-inline: 0.5rem; text-align: end; white-space: nowrap; }

.bar-valid, .bar-expected, .bar-possible { border: 1px solid var(--green); border-radius: 0.3rem; }
.bar-valid { background: var(--green); color: var(--card); }
.bar-expected { background: color-mix(in srgb, var(--green) 22%, var(--card)); color: var(--foreground); }
.bar-possible { border-style: dashed; color: var(--green); }
.bar.runs-on { border-inline-end: 0; border-start-end-radius: 0; border-end-end-radius: 0; }

.bar-wait, .bar-delay { border-block: 1px solid transparent; border-radius: 0.3rem; }
:is(.bar-needs, .bar-delay, .bar-wait, .bar-would_take) span { padding-inline: 0.2rem; text-align: center; }
.bar-would_take { border: 1px dashed; border-radius: 0.3rem; color: var(--blue); }
.bar-wait { background: color-mix(in srgb, var(--blue) 15%, var(--card)); color: var(--blue); }

.bar-needs {
  border: 1px dotted;
  border-radius: 0.3rem;
  background: color-mix(in srgb, var(--plum) 14%, var(--card));
  color: var(--plum);
}

.bar-delay {
  --stripe: color-mix(in srgb, var(--amber) 20%, var(--card));
  background: repeating-linear-gradient(135deg, var(--stripe) 0 4px, var(--card) 4px 8px);
  color: var(--amber);
  font-weight: 700;
}

/* A bar that's too short for its words still has them as a tooltip. */
@container (width < 7.2rem) { :is(.bar-valid, .bar-expected, .bar-possible) span { opacity: 0; } }
@container (width < 4.4rem) { :is(.bar-needs, .bar-would_take) span { opacity: 0; } }
@container (width < 3.8rem) { .bar span { opacity: 0; } }

.month {
  position: absolute;
  inset-block: 0 1.1rem;
  padding-inline-start: 0.3rem;
  border-inline-start: 1px solid var(--border);
  color: var(--muted-foreground);
  font-size: 0.75rem;
  white-space: nowrap;
}

.band { position: absolute; inset-block: 1.25rem 1rem; min-width: 3px; }
.window { border: 1px solid #dba400; background: light-dark(#ffe58a, #5f4c0e); }
.gap { border: 1px dashed var(--red); background: color-mix(in srgb, var(--red) 14%, transparent); }

.mark {
  position: absolute;
  inset-block: 1.25rem 1rem;
  border-inline-start: 2px solid;
  color: var(--foreground);
  font-size: 0.7rem;
  font-weight: 700;
  line-height: 1.1rem;
  pointer-events: none;
}

/* Each label has a corner of its own, since the marks may all fall on one day. */
.mark span { position: absolute; padding-inline: 0.25rem; white-space: nowrap; }
.mark[data-mark="Today"] span { right: 2px; }
.mark[data-mark="Deadline"] { inset-block: 2.35rem 0; color: var(--red); }
.mark[data-mark="Deadline"] span { right: 2px; bottom: 0; }

figcaption {
  display: flex;
  flex-wrap: wrap;
  gap: 0.2rem 1.1rem;
  margin: 0 0 0 var(--names);
  color: var(--muted-foreground);
  font-size: 0.75rem;
}

figcaption span { display: flex; align-items: center; gap: 0.35rem; }
figcaption i { width: 1.3rem; height: 0.8rem; }

@media (max-width: 44rem) {
  figure { --names: 0rem; }
  li { display: block; min-width: 0; }
  .name { display: block; width: fit-content; max-width: 100%; background: var(--card); }
  .month { width: 2rem; font-size: 0.65rem; line-height: 1; white-space: normal; }
}
