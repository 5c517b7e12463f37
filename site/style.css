@import "stet/look";

@palette { color: #1f5fae; gray: cool; buttons: ink }

:root { --lane-label: 4rem; --radius: 8px; --background: var(--card) }
body { min-height: 100dvh; background: var(--sidebar); font-variant-numeric: tabular-nums }

/* Each kind of minute has one color all over the page, which its class puts in --tone. */
:root {
  --new: light-dark(#d4560a, #ff9447);
  --plane: light-dark(#1d74d0, #5aaaff);
  --crew: light-dark(#b0338f, #ec7fd0);
  --absorbed: light-dark(#2a9465, #56c795);
}

.new { --tone: var(--new) }
.plane { --tone: var(--plane) }
.crew { --tone: var(--crew) }
.absorbed { --tone: var(--absorbed) }
.on-time { --tone: light-dark(#a3adba, #66717f) }

.keyed::before {
  content: ""; display: inline-block; width: .65em; height: .65em; margin-right: .45em;
  border-radius: 2px; background: var(--tone);
}

.app { padding: 0 1rem 1rem }
.masthead { display: flex; flex-wrap: wrap; align-items: center; gap: .4rem .9rem; padding: .65rem .25rem }
.masthead h1 { display: flex; align-items: center; gap: .5rem; margin: 0; font-size: 1.25rem }
.masthead p { margin: 0 auto 0 0 }

.work { display: grid; grid-template-columns: minmax(0, 1fr); gap: .75rem }
.panel { padding: .7rem .9rem; border: 1px solid var(--border); border-radius: 12px; background: var(--card) }
.panel > header { display: flex; flex-wrap: wrap; align-items: center; gap: .3rem .75rem; margin-bottom: .4rem }
.panel h2 { margin: 0; font-size: 1rem }
.panel h3 { margin: 0 0 .4rem; font-size: .85rem }
.panel p { margin: 0 }
.panel :is(td, th) { padding-inline: .35rem }
.panel [role=tabpanel] { padding: 0; margin: 0 }
.panel [role=tab] { min-height: 0; padding-block: .2rem; font-weight: 600 }
.flight-table { max-height: 21rem }
.flight-table .crews { white-space: normal; overflow-wrap: anywhere }
.hint { font-size: .78rem; color: var(--muted-foreground) }

main { display: grid; grid-template-columns: minmax(0, 1fr) 25.5rem; gap: .75rem; align-items: start }
.panel > header > button { margin-left: auto }
.headline b { font-size: 1.7rem; line-height: 1.1 }

@media (width < 68rem) {
  main { grid-template-columns: minmax(0, 1fr) }
}
