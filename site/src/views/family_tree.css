.family { max-height: 11rem; font-size: .8rem }
.chosen { background: var(--accent); font-weight: 600 }
