/* It covers the dialog's padding too, so that no field shows beneath it. */
footer {
  --padding: calc(var(--spacing) * 6);
  position: sticky;
  bottom: calc(var(--padding) * -1);
  z-index: 1;
  flex-wrap: wrap;
  margin-bottom: calc(var(--padding) * -1);
  padding-bottom: calc(var(--spacing) * 4);
  background: var(--popover);
}

footer > :global(.alert) { display: block; flex: 0 0 100%; max-height: 25dvh; margin: 0; overflow: auto; overflow-wrap: anywhere; }
