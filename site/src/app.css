main { display: grid; gap: 1rem; align-items: start; padding: 1rem; }

@media screen and (width >= 56rem) {
  main { grid-template-columns: 24rem minmax(0, 1fr); }
}

@media (width < 56rem) {
  main { gap: 0.5rem; padding: 0.5rem; }
  .sheet { order: -1; }
}
