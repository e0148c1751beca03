.chart {
  --lane: 3.3rem;
  --bracket: 0.8rem;
  --count: 1.2rem;
  --names: 3.75rem;
  overflow-x: auto;
  print-color-adjust: exact;
}

.bars {
  display: flex;
  flex-wrap: wrap;
  row-gap: 1rem;
  padding: 0 2px 2px var(--names);
  isolation: isolate;
}

.bar {
  position: relative;
  display: flex;
  flex-direction: column;
  flex-basis: 19rem;
  min-width: min(var(--width-needed), 100%);
  background: var(--paper);
  break-inside: avoid;
  scroll-margin: 5rem 0 1rem var(--names);
}

/* Every bar has the voices' names to its left, where the bar before it covers them. So they show at
   the start of each row, wherever the rows happen to wrap. */
.names {
  position: absolute;
  inset: auto 100% 0 auto;
  z-index: -1;
  display: grid;
  grid-template-rows: var(--count) repeat(4, var(--lane));
  align-items: center;
  width: var(--names);
  font-size: 0.78rem;
  font-weight: 600;
}

.names span { color: var(--voice); padding-top: var(--bracket); }
.names .count-name { padding: 0; color: var(--muted-foreground); font-size: 0.7rem; font-weight: 400; }

header { display: flex; gap: 0.5rem; align-items: center; align-self: start; margin-bottom: 0.2rem; font-size: 0.78rem; white-space: nowrap; }
header b { padding: 0.05rem 0.5rem; border-radius: 1rem; background: var(--desk); }
.pulses { color: var(--muted-foreground); }
.margin, .scroll-hint { display: none; }

/* It wraps to the bar's width, and doesn't add to it. */
.written-out { contain: inline-size; margin: 0 0 0.2rem; color: var(--voice); font-size: 0.85rem; }

/* This holds all that's drawn to scale, so it can only be scrolled together. */
.pane { display: flex; flex: 1; flex-direction: column; }

/* Each figure is a band, so a cut is a gap between two. */
.figures { display: flex; flex: 1; margin-bottom: 0.15rem; font-size: 0.72rem; line-height: 1.45; }
.figure { border-right: 4px solid transparent; border-radius: 0 0.55rem 0.55rem 0; background: var(--band) padding-box; }
.figure p { margin: 0; padding: 0 0.3rem; }
.cross-rhythm { font-weight: 600; }
.steps { display: flex; margin-right: -4px; }
.step { flex: 1; container-type: inline-size; }
.step b { display: block; width: max-content; padding: 0 0.2rem; border-radius: 0 0 0.3rem; background: var(--muted-foreground); color: var(--paper); }

@container (width > 3.2rem) {
  .step b { padding: 0 0.3rem; }
  .step b::before { content: "Step "; }
}

.count { position: relative; height: calc(var(--count) + var(--top-line) * 1em); color: var(--muted-foreground); font-size: 0.7rem; }
.count span { position: absolute; bottom: calc(var(--line) * 1em); line-height: var(--count); translate: -50%; }
.count .shared { color: var(--foreground); font-weight: 700; }

.staff { position: relative; box-shadow: -1px 0 var(--input), 1px 0 var(--input); }
.rule, .cut, .breath, .entry { position: absolute; inset-block: 0; }
.rule { border-left: 1px solid color-mix(in srgb, var(--foreground) 8%, transparent); }
.cut { border-left: 1px solid color-mix(in srgb, var(--foreground) 30%, transparent); }

/* However little of a breath falls in a bar, it's wide enough to see. */
.breath {
  left: min(var(--from), 100% - 4px);
  min-width: 4px;
  overflow: hidden;
  background: var(--breath-wash);
  color: var(--breath);
  text-align: center;
}

.breath::before { content: "’"; font: 700 2.4rem/2.1 var(--font-heading); }

.lane { position: relative; height: var(--lane); }
.tone, .cell { position: absolute; inset-block: var(--bracket) 0; border-radius: 0 0.5rem 0.5rem 0; }

.tone {
  border-left: 2px solid var(--voice);
  border-right: 2px solid transparent;
  background: color-mix(in srgb, var(--voice) 15%, var(--paper)) padding-box;
}

.tone.held-over { border-left: 0; }

.bracket {
  position: absolute;
  top: 1px;
  display: flex;
  gap: 0.2rem;
  align-items: end;
  height: calc(var(--bracket) - 2px);
  padding-inline: 4px;
  overflow: hidden;
  color: var(--voice);
  font-size: 0.62rem;
  line-height: 1;
}

.bracket::before, .bracket::after { content: ""; flex: 1; height: 5px; border: 0 solid; opacity: 0.5; }
.bracket::before { flex: 0 0 0.4rem; border-width: 1px 0 0 1px; }
.bracket::after { border-width: 1px 1px 0 0; }

.cell {
  display: flex;
  flex-direction: column;
  gap: 0;
  align-items: start;
  justify-content: center;
  height: auto;
  min-width: 0;
  min-height: 0;
  padding: 0;
  overflow: hidden;
  line-height: 1.1;
  text-indent: 0.6rem;
  white-space: nowrap;
}

.cell:hover { background: color-mix(in srgb, var(--voice) 10%, transparent); }
.cell b { color: var(--voice); font: 700 1.05rem/1 var(--font-heading); }
.syllable { min-height: 1.1em; font-size: 0.85rem; }
.rest { color: var(--muted-foreground); }

.entry {
  --mark: var(--foreground);
  --thickness: 2px;
  --dot: 8px;
  --middle: calc(50% + var(--bracket) / 2);
  z-index: 1;
  display: grid;
  grid-auto-rows: var(--lane);
  pointer-events: none;
}

.entry.everyone { --mark: var(--together); --thickness: 4px; --dot: 11px; }
.entry span { position: relative; }

.dot::after {
  content: "";
  position: absolute;
  top: var(--middle);
  left: 1px;
  width: var(--dot);
  height: var(--dot);
  border-radius: 50%;
  background: var(--mark);
  translate: -50% -50%;
}

/* The line runs from the first dot to the last, and is dotted where it only passes a voice. */
.dot::before, .dot ~ span:has(~ .dot)::before {
  content: "";
  position: absolute;
  inset: 0 auto 0 1px;
  border-left: var(--thickness) solid var(--mark);
  translate: -50%;
}

.entry .dot ~ span:not(.dot)::before { border-left-style: dotted; opacity: 0.4; }
.dot:nth-child(1 of .dot)::before { top: var(--middle); }
.dot:nth-last-child(1 of .dot)::before { bottom: calc(100% - var(--middle)); }

.playhead { position: absolute; inset-block: -0.25rem 0; z-index: 1; border-left: 2px solid var(--primary-text); box-shadow: -4px 0 8px var(--primary-text); pointer-events: none; }

.legend {
  display: flex;
  flex-wrap: wrap;
  gap: 0.4rem 1.25rem;
  margin: 0.9rem 0 0;
  padding: 0;
  color: var(--muted-foreground);
  font-size: 0.8rem;
  print-color-adjust: exact;
}

.legend li { display: flex; gap: 0.4rem; align-items: center; margin: 0; }
.legend .common-pulse { margin-left: auto; }
.legend b { color: var(--foreground); }
.swatch.run { width: 1.4rem; height: 0.9rem; border-left: 0.5rem solid var(--muted-foreground); border-radius: 0 0.3rem 0.3rem 0; background: var(--band); }
.swatch.some { width: 7px; height: 7px; border-radius: 50%; background: var(--foreground); }
.swatch.all { width: 11px; height: 11px; border-radius: 50%; background: var(--together); }
.swatch.air { width: 1.1rem; height: 0.9rem; background: var(--breath-wash); }

@media screen {
  .chart { container-type: inline-size; }
  .bars { --room: calc(100cqw - var(--names) - 2px); }

  /* This has no width, and so no buttons, unless the bar needs more room than there is. */
  .scroll-hint { display: block; width: min((var(--width-needed) - var(--room)) * 1000, 10rem); container-type: inline-size; }
  .scroll-hint div { display: flex; gap: 0.25rem; margin-bottom: 0.2rem; }
  .scroll-hint button { display: flex; flex: none; align-items: center; height: 1.5rem; min-height: 0; padding: 0 0.3rem; border-radius: 1rem; background: var(--primary-text); color: var(--paper); font-size: 0.78rem; font-weight: 600; }
  .more::before { content: "Scroll for more"; padding-left: 0.2rem; }

  @container (width = 0) {
    .scroll-hint div { display: none; }
  }

  .fits-screen { display: none; }
  .current header b { background: var(--foreground); color: var(--paper); }
  .cell.selected { box-shadow: inset 0 0 0 2px var(--voice); }
}

/* A bar that's too wide scrolls by itself. Its padding is for the marks that overhang its ends, and
   the notes of the bar before stay above that. A scroll bar would lift the voices off their names. */
@media screen and (width >= 56rem) {
  .pane { margin: 0 -2px -2px -0.5rem; padding: 0 2px 2px 0.5rem; overflow: auto hidden; scrollbar-width: none; }
  .pane > * { min-width: var(--width-needed); }
  .cell { z-index: 1; }
}

/* On a phone the bars stay in one row, so that the outline is just below them. The names
   are given once, and the bars slide under them. */
@media screen and (width < 56rem) {
  .bars { flex-wrap: nowrap; column-gap: 0.5rem; width: max-content; min-width: 100%; padding-left: 0; }
  .bar { flex-basis: auto; flex-shrink: 0; width: min(16rem, var(--room) - 1.5rem); min-width: var(--width-needed); }
  .bar .names { display: none; }
  header, .scroll-hint { position: sticky; left: var(--names); }
  .margin { position: sticky; left: 0; z-index: 2; display: flex; flex: none; align-items: end; background: var(--paper); }
  .margin .names { position: static; width: calc(var(--names) - 0.5rem); }
}

@media print {
  .chart { overflow: visible; }
  .count { height: calc(var(--count) + var(--top-paper-line) * 1em); }
  .count span { bottom: calc(var(--paper-line) * 1em); }
}
