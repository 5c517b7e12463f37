h2, .hint { min-width: 0; overflow-wrap: anywhere }
header p { flex: 1 1 10rem }
.halves { display: grid; grid-template-columns: repeat(auto-fit, minmax(min(20rem, 100%), 1fr)); gap: .8rem 1.5rem; align-items: start }
dl { display: flex; flex-wrap: wrap; gap: 0 1.1rem; margin: .3rem 0 .6rem }
dt { font-size: .75rem; font-weight: 400; color: var(--muted-foreground) }
dd { margin: 0; font-size: 1.05rem; font-weight: 600 }
.delays { max-height: 12rem }
