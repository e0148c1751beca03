.outline { display: flex; flex-direction: column; gap: 0.25rem; padding: 0.75rem; }
.voice { color: var(--voice); font-weight: 600; }
.outline :global([role="tablist"]) { flex: none; }
.outline :global([role="tab"]) { flex: 1; justify-content: center; }
.tip { margin: 0; color: var(--muted-foreground); font-size: 0.75rem; }
.line { display: flex; flex: 1; flex-direction: column; min-height: 0; margin: 0; padding: 0; }

@media (width >= 56rem) {
  .outline { position: sticky; top: 4.5rem; height: calc(100dvh - 5.5rem); min-height: 28rem; }
}

@media print {
  .outline { display: none; }
}
