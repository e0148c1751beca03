.lesson {
  display: grid;
  grid-template-columns: repeat(auto-fit, minmax(min(19rem, 100%), 1fr));
  gap: 1.5rem;
  align-items: center;
  print-color-adjust: exact;
}

.figures { flex-wrap: wrap; gap: 0.4rem; overflow: visible; border: 0; box-shadow: none; }
.figures :global([role="tab"]) { align-items: stretch; height: auto; margin: 0; padding: 0; border: 0; border-radius: 0.5rem; box-shadow: none; }
.choice { display: grid; align-content: start; padding: 0.3rem 0.5rem; border: 2px solid transparent; border-radius: 0.5rem; background: var(--band); color: var(--foreground); line-height: 1.3; text-align: left; }
.choice small { color: inherit; }
.choice.sounding { border-color: var(--together); box-shadow: 0 0 0 1px var(--together); }
.figures :global([aria-selected="true"]) .choice { background: var(--foreground); color: var(--paper); }
.taught { margin: 0; padding: 0.75rem 0 0; }

h3 { margin: 0; font: 700 1.5rem var(--font-heading); }
.advice { margin: 0.25rem 0 0.75rem; font-size: 1rem; }

dl { display: block; margin: 0; }
dl > div { display: flex; align-items: center; min-height: 4.2rem; padding-block: 0.4rem; border-top: 1px solid var(--border); }
dt { flex: 0 0 4.75rem; color: var(--voice); font-weight: 600; }
dd { display: flex; flex-wrap: wrap; gap: 0.4rem; margin: 0; color: var(--muted-foreground); }
.together { --voice: var(--foreground); }
.breathe { --voice: var(--breath); }

.on-count { display: grid; justify-items: center; min-width: 3.2rem; color: var(--foreground); font-size: 0.85rem; }

.on-count b {
  min-width: 1.9rem;
  padding-inline: 0.35rem;
  border-radius: 1rem;
  background: var(--voice);
  color: var(--paper);
  font-size: 1rem;
  line-height: 1.9rem;
  text-align: center;
}

/* While the bar plays, each count lights up as it's reached. */
.ahead b { background: var(--desk); color: var(--voice); }
