.choice { display: flex; flex-wrap: wrap; align-items: center; gap: 0.375rem 1rem }
.choice > b { min-width: 15rem }

@media (max-width: 40rem) {
  .segmented { flex-wrap: wrap }
  .segmented button { padding-inline: 0.4375rem }
}

.preview { width: min(32rem, 100vw - 1rem); max-width: none }

h2, p, ul, li { margin: 0 }
ul { padding: 0; font-weight: 600; list-style: none }
