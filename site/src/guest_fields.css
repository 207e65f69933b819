.guests { display: grid; grid-template-columns: minmax(0, 1fr); gap: 0.75rem }
.host { display: grid; grid-template-columns: minmax(0, 1fr) 5.5rem auto; gap: 0.5rem; align-items: start }
.host select, .host input { width: 100%; min-width: 0 }
.host > button { margin-top: 1.75rem }
.host > .alert { grid-column: 1 / -1; margin: 0 }
