.help { width: min(40rem, 100vw - 1rem); max-width: none; --gap: 0.625rem }

h2, ol, ul { margin: 0 }
h3 { margin: 0.375rem 0 0; font-size: 1rem }
ul { padding: 0; list-style: none }
li { margin-block: 0.25rem; color: var(--muted-foreground) }
b { color: var(--foreground); font-weight: 600 }
