.results { display: inline-flex; gap: 2px }

i {
  display: grid;
  place-content: center;
  width: var(--mark-size, 0.75rem);
  height: var(--mark-size, 0.75rem);
  border-radius: 3px;
  background: var(--accent);
  color: var(--background);
  font-size: calc(var(--mark-size, 0.75rem) * 0.72);
  font-style: normal;
  font-weight: 700;
  line-height: 1;
}

.mark-running { background: var(--foreground) }
.mark-passed { background: var(--good) }
.mark-failed { background: var(--bad) }
.mark-obsolete { background: var(--rerun) }
