.controls { align-content: space-between }

.control { display: flex; align-items: center; justify-content: space-between; gap: 0.5rem }
.control > span { display: grid; line-height: 1.35 }
.control b { font-size: 0.875rem; font-weight: 600 }
.control small { color: var(--muted-foreground); font-size: 0.75rem; font-weight: 400 }
.control button, .control input { flex: none }
.control button { min-width: 5.75rem }
.control input[type=range] { width: 5.75rem }
