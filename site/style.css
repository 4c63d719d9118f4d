@import "stet/look";

@palette { color: #17594e; gray: warm }

:root {
  --font-heading: "Iowan Old Style", "Palatino Linotype", Charter, Georgia, serif;
  --cover: #14332e;
  --desk: light-dark(#f5f1e8, #171816);
  --tray: light-dark(#eae4d6, #242522);
  --green: light-dark(#1b6e4e, #6fd0a4);
  --amber: light-dark(#8a5300, #efb75a);
  --blue: light-dark(#27589c, #8db8f2);
  --plum: light-dark(#69459a, #c2a5ee);
  --red: light-dark(#ad2f24, #f59488);
}

.tone-quiet { --tone: var(--muted-foreground); }
.tone-waiting { --tone: var(--amber); }
.tone-good { --tone: var(--green); }
.tone-bad { --tone: var(--red); }

.stage-needed { --stage: var(--amber); }
.stage-applied { --stage: var(--blue); }
.stage-held { --stage: var(--green); }
.stage-submitted { --stage: var(--plum); }

h2 { font-family: var(--font-heading); }
body { background: var(--desk); }

.frame {
  display: grid;
  grid-template-columns: 14.5rem minmax(0, 1fr);
  min-height: 100dvh;
  background: linear-gradient(to right, var(--cover) 14.5rem, transparent 0);
}

main {
  display: flex;
  flex-direction: column;
  gap: 1rem;
  width: 100%;
  max-width: 84rem;
  margin-inline: auto;
  padding: 1.4rem 2rem 4rem;
  overflow-wrap: break-word;
}

.panel {
  display: grid;
  grid-template-columns: minmax(0, 1fr);
  gap: 1rem;
  padding: 1.25rem 1.5rem;
  border: 1px solid var(--border);
  border-radius: 0.9rem;
  background: var(--card);
}

dialog h2 { font-size: 1.35rem; overflow-wrap: anywhere; }

/* A field that gets the focus is scrolled clear of the form's footer. */
dialog { scroll-padding-bottom: 9rem; }
dialog:has(fieldset) { width: 46rem; max-width: calc(100vw - 1rem); }

@media (max-width: 60rem) {
  .frame { display: block; background: none; }
  main { padding: 1rem 0.8rem 4rem; }
  .panel { padding: 1rem; }
}

@page { margin: 16mm; }

@media print {
  :root { background: white; color-scheme: light; }
  .screen-only { display: none !important; }
  body, .frame, main { display: block; min-height: 0; padding: 0; background: none; }
  figure { print-color-adjust: exact; }
}
