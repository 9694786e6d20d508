.top-bar {
  position: sticky;
  top: 0;
  z-index: 5;
  display: grid;
  grid-template-columns: 1fr auto 1fr;
  align-items: center;
  gap: 0.5rem 1rem;
  padding: 0.5rem max(clamp(0.625rem, 2vw, 1.5rem), 50vw - 44.5rem);
  border-bottom: 1px solid var(--border);
  background: var(--background);
}

h1 { display: flex; align-items: center; gap: 0.5rem; margin: 0; font-size: 1.25rem }
h1 :global(svg) { color: var(--rerun) }
hgroup p { margin: 0; font-size: 0.8125rem }

.time { display: grid; justify-items: center; font-variant-numeric: tabular-nums }
.time strong { font-size: 1.875rem; line-height: 1.1; white-space: nowrap }
.time span { color: var(--muted-foreground); font-size: 0.8125rem }
.urgent strong, .urgent span { color: var(--bad) }

.transport { display: flex; align-items: center; justify-content: end; gap: 0.375rem }
.play { min-width: 5.5rem }

@media (max-width: 52rem) {
  .top-bar { grid-template-columns: 1fr auto }
  h1 { font-size: 1.0625rem }
  hgroup p { display: none }
  .time { justify-items: end }
  .time strong { font-size: 1.375rem }
  .transport { grid-column: 1 / -1 }
  .play { flex: 1; min-width: 0 }
  .segmented button { padding-inline: 0.375rem }
}
