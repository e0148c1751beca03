header { display: flex; align-items: center; }
h2 { margin: 0 0.2rem; font: 700 1.15rem var(--font-heading); white-space: nowrap; }
h2 small { color: var(--muted-foreground); font: 0.8rem var(--font-sans); }
select { width: auto; margin-inline: auto 0.25rem; }
