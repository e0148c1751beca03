.transport { display: flex; gap: 0.5rem; align-items: center; }
.play { min-width: 5.25rem; }
.loop { white-space: nowrap; }
.loop[aria-pressed="true"] { background: var(--together); color: var(--paper); }
.tempo { display: grid; grid-template-columns: minmax(0, 1fr); flex: 1; min-width: 0; margin-left: 0.5rem; color: var(--muted-foreground); font-size: 0.72rem; }
.tempo input { width: 10rem; max-width: 100%; height: 1.2rem; min-height: 0; margin: 0; }

.mixer { --voice: var(--foreground); display: flex; flex-wrap: wrap; gap: 0.25rem; align-items: center; color: var(--muted-foreground); font-size: 0.78rem; }
.mixer button { padding: 0.15rem 0.55rem; border: 1px dashed var(--input); border-radius: 1rem; }
.mixer [aria-pressed="true"] { border: 1px solid transparent; background: color-mix(in srgb, var(--voice) 14%, var(--paper)); color: var(--voice); }

/* Below these widths there's always room for a figure's loop, so nothing moves down when it shows. */
@media (width < 76rem) {
  .transport { flex: 1; }
  .loop :global(svg) { display: none; }
}

@media (width < 56rem) {
  .transport { flex: 1 0 100%; order: 1; }
}

@media (width < 30rem) {
  .transport { flex-wrap: wrap; gap: 0.25rem; }
  .loop { flex: 1; padding-inline: 0.25rem; }
  .tempo { flex-basis: 100%; grid-template-columns: minmax(0, 1fr) 7rem; gap: 0.5rem; align-items: center; margin: 0; }
  .tempo input { width: 100%; }
}

@media print {
  .mixer { display: none; }
}
