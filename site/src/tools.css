.tools { display: grid; gap: 0.3rem; padding-top: 0.6rem; border-top: 1px solid var(--border); }
.keys { display: flex; gap: 0.25rem; align-items: center; }
.keys > span { padding-inline: 0.4rem 0.1rem; color: var(--muted-foreground); font-size: 0.78rem; }

button { flex: 1; min-width: 0; padding-inline: 0; }
.word { flex: 1.7; }
.degree { color: var(--voice); font: 700 1.15rem var(--font-heading); }
.degree[aria-pressed="true"] { border-color: var(--voice); background: var(--voice); color: var(--paper); }
.arrange { flex: auto; flex-direction: column; gap: 0.1rem; height: auto; padding-block: 0.35rem; font-size: 0.75rem; }
