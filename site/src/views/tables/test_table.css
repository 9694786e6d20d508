.gauge { display: inline-grid; grid-template-columns: 6rem 2.75rem; align-items: center; gap: 0.5rem }

.gauge::before {
  content: "";
  height: 0.375rem;
  border-radius: 3px;
  background: linear-gradient(to right, var(--good) var(--percent), var(--accent) 0);
}
