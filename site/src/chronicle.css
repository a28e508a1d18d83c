.chronicle { display: flex; gap: 0.9rem; align-items: center }
button { flex: none }
.track { position: relative; flex: 1; min-width: 0; margin-right: 0.4rem; padding-bottom: 0.8rem }
span { position: absolute; bottom: 0; translate: -50%; font-size: 0.68rem; line-height: 1; color: var(--muted-foreground) }

svg { display: block; width: 100%; height: 2.9rem }
path { vector-effect: non-scaling-stroke }
.future { stroke: var(--muted-foreground); stroke-dasharray: 1 4 }
.past { stroke: var(--cicada) }
.emerged { fill: var(--bird) }
.survived { fill: var(--cicada) }
.due { stroke: var(--cicada); stroke-width: 6; stroke-linecap: round }
.now { stroke: var(--foreground); opacity: 0.6 }
