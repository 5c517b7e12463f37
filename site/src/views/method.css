.method { width: min(42rem, 100vw - 2rem); max-width: none }
h2 { outline: none }
dl { display: grid; grid-template-columns: minmax(5rem, 22%) 1fr; gap: .55rem 1rem }
dt { font-weight: 600; color: var(--foreground) }
dt, dd { margin: 0 }
