.chronicle { display: flex; gap: 0.9rem; align-items: center }
button { flex: none }
.track { position: relative; flex: 1; min-width: 0; margin-right: 0.4rem; padding-bottom: 0.8rem }
span { position: absolute; bottom: 0; translate: -50%; font-size: 0.68rem; line-height: 1; color: var(--muted-foreground) }

ol { position: relative; height: 0.75rem; margin: 0; padding: 0; list-style: none; font-size: 0.75rem }
li { position: absolute; bottom: 0; display: flex; margin: 0; translate: -50% }

/* Commissions come in close pairs, so on a short track every other one is raised. */
@media (width < 900px) {
  ol { height: 1.5rem }
  li:nth-child(even) { bottom: 0.75rem }
}

svg { display: block; width: 100%; height: 2.9rem }
path { vector-effect: non-scaling-stroke }
.stem { stroke: var(--muted-foreground); opacity: 0.4 }
.future { stroke: var(--muted-foreground); stroke-dasharray: 1 4 }
.past { stroke: var(--cicada) }
.emerged { fill: var(--bird) }
.survived { fill: var(--cicada) }
.due { stroke: var(--cicada); stroke-width: 6; stroke-linecap: round }
.now { stroke: var(--foreground); opacity: 0.6 }

/* The waveform's colors are made for a dark ground, which a high-contrast theme may take away. */
@media (forced-colors: active) {
  .track { --muted-foreground: var(--foreground); forced-color-adjust: none; background: var(--background); box-shadow: 0 0 0 4px var(--background) }
}
