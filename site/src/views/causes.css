.segmented { display: flex; width: 100% }
.segmented + .segmented { margin-top: .3rem }
.segmented button { flex: 1 }
.causes .hint { margin-block: .4rem }
.ranking { max-height: max(24rem, 100dvh - 26.8rem) }
small { display: block; font-size: .72rem; color: var(--muted-foreground) }
.share { height: 3px; min-width: 1px; margin-left: auto; background: var(--new) }
h2 { flex: 1 }
