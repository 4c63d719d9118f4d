fieldset {
  display: grid;
  grid-template-columns: repeat(3, minmax(0, 1fr));
  align-items: start;
  gap: 0.7rem 1rem;
  padding: 0.4rem 1rem 1rem;
  border: 1px solid var(--border);
  border-radius: 0.6rem;
}

legend { margin: 0; padding-inline: 0.4rem; color: var(--primary-text); font-weight: 700; }
button { justify-self: start; }

.two-thirds { grid-column: span 2; }
.whole, .weekdays, fieldset > button { grid-column: 1 / -1; }
.needs { grid-column: 1 / -1; gap: 0.3rem 1rem; padding: 0; border: 0; overflow-wrap: anywhere; }
.needs legend { margin-bottom: 0.3rem; padding: 0; color: inherit; font-weight: 500; }

@media (max-width: 44rem) {
  fieldset { grid-template-columns: minmax(0, 1fr); }
  .two-thirds { grid-column: auto; }
}
