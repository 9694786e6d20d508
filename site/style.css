@import "stet/look";

@palette { color: #f5b544; gray: cool }

/* The page is dark, except on paper. Each color means the same thing wherever it's used. */
:root {
  --background: light-dark(#fff, #0b101c);
  --card: light-dark(#fff, #121a2a);
  --popover: light-dark(#fff, #172136);
  --muted: light-dark(#f5f7fa, #1a2439);
  --secondary: light-dark(#eef1f6, #202c44);
  --accent: light-dark(#e8ebf1, #232f49);
  --border: light-dark(#dde2ea, #26324a);
  --new-work: #62aef7;
  --superseded: #7787a6;
  --limited: #f28ba8;
  --rerun: #f5b544;
  --audit: #b79df5;
  --good: #4fd1a1;
  --bad: #ff7b72;
}

/* This keeps whatever is scrolled to, or focused, out from under the top bar. */
html { scroll-padding-top: 7.5rem }

.console {
  display: grid;
  grid-template-columns: minmax(0, 1fr);
  gap: 0.75rem;
  max-width: 92rem;
  margin-inline: auto;
  padding: 0.75rem clamp(0.625rem, 2vw, 1.5rem) 3rem;
}

.deck { display: grid; grid-template-columns: minmax(0, 1fr) 24rem; gap: 0.75rem }

@media (max-width: 62rem) {
  .deck { grid-template-columns: minmax(0, 1fr) }
}

.panel {
  display: grid;
  grid-template-columns: minmax(0, 1fr);
  align-content: start;
  gap: 0.75rem;
  padding: 0.875rem 1rem;
  border: 1px solid var(--border);
  border-radius: 0.75rem;
  background: var(--card);
}

.panel > header {
  display: flex;
  flex-wrap: wrap;
  align-items: baseline;
  justify-content: space-between;
  gap: 0.25rem 1rem;
}

.panel h2 { margin: 0; font-size: 1rem }
.panel p { margin: 0 }

.hint { color: var(--muted-foreground); font-size: 0.8125rem }

/* A label and its note, beside a switch, a button or a slider. */
.control { display: flex; align-items: center; justify-content: space-between; gap: 0.5rem }
.control > span { display: grid; line-height: 1.35 }
.control b { font-size: 0.875rem; font-weight: 600 }
.control small { color: var(--muted-foreground); font-size: 0.75rem; font-weight: 400 }
.control button, .control input { flex: none }

.look-newest { --look: var(--new-work) }
.look-superseded { --look: var(--superseded) }
.look-limited { --look: var(--limited) }
.look-regrade { --look: var(--rerun) }
.look-audit { --look: var(--audit) }

.grade-missing { --look: var(--accent) }
.grade-waiting { --look: var(--new-work) }
.grade-obsolete { --look: var(--rerun) }
.grade-awaiting_audit { --look: var(--audit) }
.grade-provisional, .grade-final { --look: var(--good) }

.legend {
  display: flex;
  flex-wrap: wrap;
  gap: 0.125rem 0.75rem;
  margin: 0;
  padding: 0;
  color: var(--muted-foreground);
  font-size: 0.75rem;
  list-style: none;
}

.legend li { margin: 0 }

.legend li::before, .keyed::before {
  content: "";
  display: inline-block;
  width: 0.5625rem;
  height: 0.5625rem;
  margin-right: 0.3125rem;
  border-radius: 2px;
  background: var(--look);
}
