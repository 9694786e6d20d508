.student { width: min(27rem, 100vw); max-width: none; --mark-size: 1.125rem }

header { display: flex; align-items: center; gap: 0.75rem }
hgroup { flex: 1 }
h2, p { margin: 0 }

ol { margin: 0; padding: 0; list-style: none }

.attempt {
  display: grid;
  gap: 0.375rem;
  margin: 0;
  padding-block: 0.75rem;
  border-top: 1px solid var(--border);
}

.attempt > div { display: flex; align-items: center; gap: 0.5rem }
.badge, .score, .attempt :global(button) { margin-left: auto }
.misled { color: var(--rerun); font-size: 0.8125rem }
.with-credit { color: var(--good); font-size: 0.8125rem }
