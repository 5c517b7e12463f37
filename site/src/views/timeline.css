.ruler, .plot { position: relative; margin-left: var(--lane-label) }
.ruler { height: 1.5rem; overflow: hidden }
.scroller { max-height: max(23.5rem, 100dvh - 34rem); overflow: hidden auto; scroll-padding-top: 1.6rem }
.head { position: sticky; top: 0; z-index: 1; border-bottom: 1px solid var(--border); background: var(--card) }

.tick, .gridline { position: absolute; top: 0; bottom: 0; border-left: 1px solid var(--border) }
.tick { padding: .2rem .3rem; font-size: .72rem; white-space: nowrap; color: var(--muted-foreground) }
/* A tick reaches to the right edge, so that its label can tell when it would be cut off. */
.tick { right: 0; container-type: inline-size }
@container (width < 2.2rem) { .tick span { display: none } }

.midnight { border-color: var(--input); color: var(--foreground); font-weight: 600 }

.plot { cursor: grab; touch-action: pan-y; user-select: none; outline-offset: -2px }
.corner { float: left; padding-top: .2rem; font-size: .72rem; font-weight: 600 }
.controls { display: flex; margin-left: auto }
