.briefing {
  --tone: var(--new-work);

  display: flex;
  align-items: center;
  justify-content: space-between;
  gap: 0.5rem 1rem;
  min-height: 3.75rem;
  padding: 0.5rem 0.5rem 0.5rem 1rem;
  border: 1px solid color-mix(in srgb, var(--tone) 40%, var(--background));
  border-radius: 0.75rem;
  background: color-mix(in srgb, var(--tone) 13%, var(--background));
}

.alarm { --tone: var(--bad) }

p { margin: 0 }
b { font-variant-numeric: tabular-nums }
.briefing > button { flex: none; background: var(--tone); color: var(--background); font-weight: 600 }
.briefing > button:hover { filter: brightness(1.1) }

/* The height is steady, so that the controls below don't move when the news changes. */
@media (max-width: 40rem) {
  .briefing { flex-direction: column; align-items: stretch; min-height: 10.25rem; padding: 0.75rem }
}
