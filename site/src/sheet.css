.sheet {
  width: 100%;
  max-width: 50rem;
  margin-inline: auto;
  padding: 2.5rem 3rem;
  background: white;
  box-shadow: 0 2px 14px #0002;
  color: #1c1b18;
  font-size: 1rem;
}

p { margin: 0; }
header { display: flex; align-items: start; justify-content: space-between; gap: 1rem; }
h2 { margin: 0; font-size: 1.8rem; overflow-wrap: anywhere; }
h3 { margin: 1.4rem 0 0.5rem; font: 700 1.25rem var(--font-heading); break-after: avoid; }
h4 { margin: 0; font-size: inherit; line-height: inherit; }

/* A number goes to the next line whole, if it can. */
bdo { display: inline-block; }

.opening { margin-top: 1.2rem; font-size: 1.15em; }

ol { margin: 0; padding: 0; }
ul { margin: 0; padding-inline-start: 1.3rem; }

.step {
  display: grid;
  grid-template-columns: 1.2rem 10rem minmax(0, 1fr);
  gap: 0.2rem 0.8rem;
  margin: 0;
  padding: 0.55rem 0.7rem;
  border-top: 1px solid #d8d4c8;
  break-inside: avoid;
}

.checklist { margin-block: 0.3rem; padding: 0; list-style: none; }
.checklist li { display: grid; grid-template-columns: 1.2rem minmax(0, 1fr); gap: 0.6rem; margin: 0.2rem 0; }

/* This is a box to tick with a pen. */
:is(.step, .checklist li)::before { content: ""; height: 1.2rem; margin-top: 0.15rem; border: 1.5px solid; border-radius: 0.2rem; }

.date { display: flex; flex-direction: column-reverse; justify-content: start; font-weight: 700; }
.date small, .step-arrival :is(.date, h4) { font-weight: 400; }
.step-send { border: 2px solid; border-radius: 0.4rem; background: #fff6d6; }

footer { margin-top: 1.4rem; padding-top: 0.7rem; border-top: 1px solid #d8d4c8; break-inside: avoid; }

@media screen and (max-width: 40rem) {
  .sheet { padding: 1.2rem 1rem; }
  .step { grid-template-columns: 1.2rem minmax(0, 1fr); }
  .step > div { grid-column: 2; }
  .date { display: block; }
}

@media print {
  .sheet { max-width: none; padding: 0; box-shadow: none; font-size: 11.5pt; line-height: 1.35; }
}
