@import "stet/look";

@palette { color: #b4441f; gray: warm; buttons: ink }

:root {
  --font-heading: "Iowan Old Style", "Palatino Linotype", Palatino, Georgia, serif;
  --desk: light-dark(#f5efe4, #171412);
  --paper: light-dark(#fffdf8, #221e1b);
  --band: light-dark(#efe9dd, #332d28);
  --together: light-dark(#b97f00, #f2c14e);
  --breath: light-dark(#1a6f9e, #86cdf2);
  --breath-wash: light-dark(#d9eefa, #1d3b4c);
}

html, body { background: var(--desk); }

.voice-leader { --voice: light-dark(#b93a16, #ff9670); }
.voice-alto { --voice: light-dark(#9c2f86, #ee9bdc); }
.voice-tenor { --voice: light-dark(#17724d, #6fd3a5); }
.voice-bass { --voice: light-dark(#3547a8, #a2b0ff); }

.paper {
  min-width: 0;
  padding: 1rem 1.25rem;
  background: var(--paper);
  border: 1px solid var(--border);
  border-radius: 0.75rem;
}

@media (width < 40rem) {
  .paper { padding: 0.75rem; }
}

/* Here the keypad is at the foot of the page, where a message would cover it. */
@media (width < 56rem) {
  .toasts { --toasts-inset: 7rem 1rem auto auto; }
}

@media print {
  :root { --desk: white; --paper: white; color-scheme: light; }
}
