.family { max-height: 11rem; font-size: .8rem }
.chosen { background: var(--accent); font-weight: 600 }

/* The indent stops growing, or a long chain's words would be pushed out of the panel. */
.family :global(.tree-row) { --shown-depth: min(var(--depth), 7) }
.family :global(.tree-row > *) { --depth: var(--shown-depth) }
