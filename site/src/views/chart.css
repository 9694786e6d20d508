.panel { grid-template-rows: auto 1fr; align-content: stretch }

.key-wait { --look: var(--new-work) }
.key-arrivals { --look: #3d5f8f }

.legend .key-unattended::before {
  width: 1rem;
  height: 0.25rem;
  border-top: 2px dashed var(--muted-foreground);
  border-radius: 0;
}

.chart {
  position: relative;
  display: grid;
  grid-template-rows: minmax(8rem, 1fr) 3.25rem 1rem;
  gap: 0.25rem;
  margin-left: 2.875rem;
  color: var(--muted-foreground);
  font-size: 0.75rem;
}

.chart span { position: absolute; white-space: nowrap; pointer-events: none }
.plot { position: relative; border-bottom: 1px solid var(--border) }
.waits { border-top: 1px solid var(--border) }
svg { position: absolute; width: 100%; height: 100% }
line, polyline { fill: none; stroke-linejoin: round; vector-effect: non-scaling-stroke }

.rule { stroke: var(--border) }
.wait { stroke: var(--new-work); stroke-width: 2 }
.under-wait { fill: var(--new-work); opacity: 0.16 }
.unattended { stroke: var(--muted-foreground); stroke-width: 1.25; stroke-dasharray: 4 3 }
.capacity { stroke: var(--muted-foreground); opacity: 0.6 }
rect { fill: #3d5f8f }
rect:hover { fill: var(--new-work) }

.axis { right: calc(100% + 0.375rem); translate: 0 -50% }
.top { top: 0 }
.middle { top: 50% }
.hours span { translate: -50% 0 }

.deadline, .now { inset-block: 0 1.25rem; border-left: 1px solid }
.deadline { padding-left: 0.3125rem; color: var(--bad) }
.now { color: var(--foreground) }

/* More than fit in the plot's height go on in another column. */
.flags {
  position: absolute;
  top: 0;
  display: grid;
  grid-auto-flow: column;
  grid-template-rows: repeat(9, 0.5625rem);
  gap: 0.3125rem;
  translate: -50% -0.28125rem;
  pointer-events: none;
}

.flag { width: 0.5625rem; background: var(--foreground); rotate: 45deg; pointer-events: auto }
.flag.replacement { background: var(--rerun) }
.flag.replacement:first-child { grid-row: 2 }

details { margin: 0; padding: 0; border: 0 }
summary { padding: 0; font-weight: 400 }
ol { columns: 13rem; margin: 0.5rem 0 0; padding: 0; list-style: none }
ol li { margin: 0 }
