.parts { display: grid; grid-template-columns: repeat(auto-fit, minmax(min(18rem, 100%), 1fr)); gap: .8rem 1.5rem }
.badge { white-space: normal }
ul { margin: 0 0 .6rem; padding: 0; list-style: none; font-size: .8rem }
li { display: flex; gap: .5rem; margin: 0 0 .2rem }
li :global(svg) { flex: none; margin-top: .15em; color: var(--tone) }
.origins { max-height: 7rem; overflow: auto }
.origins b { flex: none; min-width: 3.2rem }
