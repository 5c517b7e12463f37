.links { position: absolute; inset: 0; width: 100%; height: 100%; pointer-events: none }
path { fill: none; vector-effect: non-scaling-stroke }
.halo { stroke: var(--card); stroke-width: 5 }
.link-plane .line { stroke: var(--plane); stroke-width: 2.5 }
.link-crew .line { stroke: var(--crew); stroke-width: 2.5; stroke-dasharray: 6 3 }
