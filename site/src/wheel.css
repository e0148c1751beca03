.wheel { width: 100%; max-width: 34rem; height: auto; margin-inline: auto; }
text { text-anchor: middle; dominant-baseline: central; }

.air { stroke: var(--breath-wash); }
.tick { stroke: var(--border); stroke-width: 0.6; }
.pulse { fill: var(--foreground); font-size: 9px; font-weight: 600; }
.meeting { stroke: var(--foreground); stroke-width: 1.2; }
.meeting.everyone { stroke: var(--together); stroke-width: 2.5; }
.hand { stroke: var(--primary-text); stroke-width: 2; stroke-linecap: round; }
.hub { fill: var(--foreground); }

.ring { fill: none; stroke: var(--voice); stroke-width: 0.5; stroke-dasharray: 0.6 2; }
.held { stroke: color-mix(in srgb, var(--voice) 26%, var(--paper)); }
.onset { fill: var(--voice); stroke: var(--paper); }
.name { fill: var(--paper); font: 700 9px var(--font-heading); }
