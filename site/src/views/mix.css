.mix { display: flex; flex-direction: var(--mix-direction, row); height: 100% }
.mix span { background: var(--tone) }
.legend { display: flex; flex-wrap: wrap; gap: .2rem 1rem; margin: 0; padding: 0; list-style: none; font-size: .78rem }
.legend li { margin: 0 }

.meter { height: .6rem; margin-block: .55rem .45rem; overflow: hidden; border-radius: 3px; background: var(--secondary) }
.figures { display: flex; flex-wrap: wrap; gap: 0 .85rem; margin: 0 }
.figures dt { font-size: .75rem; font-weight: 400; white-space: nowrap; color: var(--muted-foreground) }
.figures dd { margin: 0; font-size: 1.05rem; font-weight: 600 }
.apart { margin-left: auto; padding-left: .7rem; border-left: 1px solid var(--border) }
