.top {
  display: flex;
  flex-wrap: wrap;
  gap: 0.25rem 1rem;
  align-items: center;
  min-height: 3.5rem;
  padding: 0.4rem 1rem;
  border-bottom: 1px solid var(--border);
  background: var(--paper);
}

.top h1 { display: flex; gap: 0.6rem; align-items: center; margin: 0; font-size: 1.2rem; }
.top h1 svg { flex: none; width: 1.9rem; }
.top rect { fill: var(--voice); }
.actions { display: flex; align-items: center; margin-left: auto; }

main { display: grid; grid-template-columns: minmax(0, 1fr); gap: 1rem; align-items: start; padding: 1rem; }

@media screen and (width >= 56rem) {
  .top { position: sticky; top: 0; z-index: 2; }
  main { grid-template-columns: 24rem minmax(0, 1fr); }
}

@media (width >= 76rem) {
  .top h1 { width: 24rem; }
}

@media (56rem <= width < 64rem) {
  .top h1 { width: 10rem; font-size: 0.95rem; line-height: 1.1; }
}

@media (width < 56rem) {
  .top { column-gap: 0.25rem; padding-inline: 0.5rem; }
  .top h1 { flex: 1; font-size: 0.95rem; line-height: 1.1; }
  main { gap: 0.5rem; padding: 0.5rem; }
  .sheet { order: -1; }
}

@media print {
  .top { display: none; }
  main, .sheet { display: block; padding: 0; border: 0; }
}
