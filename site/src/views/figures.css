.figures {
  display: grid;
  grid-template-columns: repeat(auto-fit, minmax(8.75rem, 1fr));
  gap: 0.75rem 0;
  margin: 0.125rem 0;
}

.figures > div { display: block; padding-inline: 1rem 0.25rem; border-left: 2px solid var(--border) }
dt, dd { margin: 0; color: var(--muted-foreground); font-size: 0.8125rem }
.reused { white-space: nowrap }

.value {
  color: var(--foreground);
  font-size: 1.625rem;
  font-weight: 700;
  font-variant-numeric: tabular-nums;
  line-height: 1.2;
}
