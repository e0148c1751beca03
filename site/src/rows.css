.headings, li { display: grid; grid-template-columns: minmax(0, 1fr) 3.6rem 3.4rem; gap: 0.4rem; align-items: center; }
.headings { padding: 0.6rem 0.4rem 0.25rem; color: var(--muted-foreground); font-size: 0.72rem; }
.headings span:last-child { text-align: right; }

.rows { flex: 1; min-height: 6rem; margin: 0; padding: 0; overflow-y: auto; outline: 0; }

li { position: relative; margin: 0; padding: 0.15rem 0.4rem; border-radius: 0.4rem; }
li[aria-current="true"] { background: color-mix(in srgb, var(--voice) 14%, transparent); }
.level-1 { --depth: 0; }
.level-2 { --depth: 1; }
.level-3 { --depth: 2; }
.level-4 { --depth: 3; }

/* A guide line hangs down from each parent. */
li::before {
  content: "";
  position: absolute;
  inset: 0 auto 0 0.65rem;
  width: calc(var(--depth) * 0.8rem - 2px);
  background: repeating-linear-gradient(90deg, var(--voice) 0 1px, transparent 1px 0.8rem);
  opacity: 0.4;
}

.content { display: flex; flex-wrap: wrap; gap: 0.25rem; align-items: center; padding-left: calc(var(--depth) * 0.8rem); }
.place { min-width: 1.1rem; color: var(--muted-foreground); font-size: 0.72rem; }
.level-1 .place { color: var(--voice); font-size: 0.9rem; font-weight: 700; }

input, select, .group { height: 2rem; min-height: 0; min-width: 0; padding-block: 0; }
input, select { padding-left: 0.4rem; border-color: var(--border); background-color: var(--paper); box-shadow: none; }
select { padding-right: 1.5rem; }
input, .group { flex: 1; width: 0; padding-right: 0.2rem; }
.note { flex: 0 0 2.8rem; color: var(--voice); font: 700 1.05rem var(--font-heading); }
input::placeholder { font: italic 0.8rem var(--font-sans); }
.group { color: var(--muted-foreground); font-size: 0.85rem; text-align: left; }
.hint { flex-basis: 100%; order: 1; color: var(--destructive); }

.length { font-size: 0.8rem; line-height: 1.4; text-align: right; overflow-wrap: anywhere; }
.track { position: relative; display: block; height: 4px; background: var(--border); }
.track span { position: absolute; inset-block: 0; min-width: 1px; background: var(--voice); }
