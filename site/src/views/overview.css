.overview { padding-bottom: .3rem }
.overview header .hint { margin-right: auto }

/* The margins are one slider thumb wide, so that the thumbs point at the right hours. */
.days, .chart { margin-inline: 16px }
.chart { position: relative; height: 4.25rem; margin-bottom: 3px; border-top: 1px dashed var(--border); border-bottom: 1px solid var(--input) }
.peak { position: absolute; top: 0; right: .2rem; font-size: .68rem }
.column { position: absolute; bottom: 0; --mix-direction: column; scale: .86 1 }
.is-divided > :global(.mix) { opacity: .36 }
.part { position: absolute; inset: auto 0 0; min-height: 1px; background: var(--tone) }
.traced { --tone: var(--foreground) }

/* The key takes the place of the hint, so that the lanes stay where they are. */
p.traced { width: 15rem; overflow: hidden; text-overflow: ellipsis; white-space: nowrap }

.in-view { position: absolute; top: 100%; height: 3px; background: var(--foreground) }

.days { display: flex }
.days button {
  flex: 1 1 0; min-width: 0; min-height: 0; padding: .1rem .3rem; overflow: hidden; white-space: nowrap; text-align: start;
  border-left: 1px solid var(--border); border-radius: 0; font-size: .75rem; font-weight: 600; cursor: pointer;
}
.days button:is(:hover, [aria-pressed=true]) { background: var(--accent) }
