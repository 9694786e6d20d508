/* It hangs from the top, so that the field stays put when what's below it changes. */
.review { width: min(40rem, 100vw - 1rem); max-width: none; margin-top: min(8vh, 4rem) }

form { grid-template-columns: minmax(0, 1fr) }
h2, h3, p, ul, li { margin: 0 }
h3 { font-size: 0.9375rem }

.answer { display: flex; align-items: center; justify-content: space-between; gap: 1rem }
.answer input { flex: none; width: 6rem; font-size: 1.125rem; text-align: right }

.forum, .cost { display: grid; gap: 0.5rem }
.cost ul { padding: 0; list-style: none }
.cost b { display: inline-block; min-width: 2rem; text-align: right }
.cost p { color: var(--muted-foreground) }

blockquote {
  margin: 0;
  padding: 0.5rem 0.75rem;
  border: 0;
  border-radius: 0.125rem 0.625rem 0.625rem;
  background: var(--secondary);
  color: var(--foreground);
}

blockquote small { display: block; color: var(--muted-foreground) }
