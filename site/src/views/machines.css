.board { display: grid; grid-template-columns: 7.5rem minmax(0, 1fr); gap: 0.3125rem 0.5rem }

.machine { display: grid; align-content: center; gap: 2px; height: 2.125rem; font-size: 0.8125rem }
.owner { overflow: hidden; line-height: 1.2; text-overflow: ellipsis; white-space: nowrap }

.lane {
  position: relative;
  overflow: clip;
  contain: strict;
  border-left: 2px solid var(--foreground);
  border-radius: 0 0.375rem 0.375rem 0;
  background: linear-gradient(to left, var(--border) 1px, var(--background) 1px) 0 0 / 33.34% 100%;
}

.belt { position: absolute; inset: 0; will-change: translate }

.block {
  position: absolute;
  inset-block: 3px;
  display: grid;
  place-content: center;
  min-width: 0;
  height: auto;
  min-height: 0;
  padding: 0;
  overflow: hidden;
  border-right: 2px solid transparent;
  border-radius: 4px 6px 6px 4px / 4px;
  background: var(--look) padding-box;
  color: var(--background);
  font-size: 0.6875rem;
  font-weight: 700;
}

.block:hover { filter: brightness(1.25) }

.scale {
  grid-column: 2;
  display: flex;
  justify-content: space-between;
  color: var(--muted-foreground);
  font-size: 0.75rem;
}

/* This lasts one beat of the clock, so that the blocks glide. */
@media (prefers-reduced-motion: no-preference) {
  .belt { transition: translate 100ms linear }
}

@media (max-width: 36rem) {
  .block { border-right-width: 1px; border-radius: 2px }
  .block span { display: none }
}
