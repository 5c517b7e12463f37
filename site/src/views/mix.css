.mix { display: flex; flex-direction: var(--mix-direction, row); height: 100% }
.mix span { background: var(--tone) }
.legend { display: flex; flex-wrap: wrap; gap: .2rem 1rem; margin: 0; padding: 0; list-style: none; font-size: .78rem }
.legend li { margin: 0 }
