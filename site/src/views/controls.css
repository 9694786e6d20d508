.controls { align-content: space-between }

.control button { min-width: 5.75rem }
.control input[type=range] { width: 5.75rem }
