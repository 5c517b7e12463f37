.caveats { margin-bottom: .75rem; padding: .1rem .9rem; border: 0; border-radius: 12px; background: var(--warning-soft) }
summary, .refusal { padding-block: .4rem }
ul { max-height: 10rem; margin: 0 0 .5rem; overflow: auto }
