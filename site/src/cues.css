.cue-leader, .cue-alto, .cue-tenor, .cue-bass { color: var(--voice); font-weight: 600; }

@media screen {
  .cues { max-height: max(20rem, 100dvh - 14rem); }
}

/* Up to this width, the table draws each cue as a card. */
@media screen and (width <= 48rem) {
  .cues :global(td:has(> span:empty)) { display: none; }
}

/* The columns share the width that there is, whatever is in them, and the voices get equal shares. */
@media print, (width > 48rem) {
  .card-only { display: none; }
  .cues { margin-inline: 0; padding-inline: 0; }
  .cues :global(table) { width: 100%; min-width: 0; table-layout: fixed; }
  .cues :global(:is(th, td)) { padding-inline: 0.3rem; font-size: inherit; text-align: start; }
  .cues :global(td) { white-space: normal; overflow-wrap: anywhere; }
  .cues :global(th:first-child) { width: 2.5rem; }
  .cues :global(th:is(:nth-child(2), :nth-child(3))) { width: 19%; }
}
