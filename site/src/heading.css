header { display: flex; gap: 1rem; align-items: center; }

.title {
  flex: 1;
  min-width: 0;
  margin-left: -0.4rem;
  padding: 0 0.4rem;
  border-color: transparent;
  background: none;
  box-shadow: none;
  font: 700 1.7rem var(--font-heading);
  text-overflow: ellipsis;
}

.title:hover { border-color: var(--border); }
label { display: flex; gap: 0.5rem; align-items: center; font-style: italic; white-space: nowrap; }
select { width: auto; }

/* A field can't wrap a long title, so paper gets it as plain text. */
p.title { display: none; margin-block: 0; }

@media print {
  input.title { display: none; }
  p.title { display: block; overflow-wrap: anywhere; }
  select { padding: 0; border: 0; background: none; box-shadow: none; }
}
