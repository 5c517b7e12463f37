.segmented { display: flex; width: 100% }
.segmented button { flex: 1 }
.causes .hint { margin-block: .4rem }
.ranking { max-height: max(24rem, 100dvh - 24.5rem) }
small { display: block; font-size: .72rem; color: var(--muted-foreground) }
.share { height: 3px; min-width: 1px; margin-left: auto; background: var(--new) }
