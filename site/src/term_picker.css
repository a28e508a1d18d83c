.picker { display: grid; grid-template-columns: repeat(17, minmax(0, 1fr)) }

.term { position: relative; display: grid; grid-template-columns: 100%; gap: 2px; padding: 0.9rem 1px 0; border-radius: 4px; cursor: pointer }
.term input { position: absolute; inset: 0; z-index: 1; width: 100%; height: 100%; margin: 0; opacity: 0; cursor: inherit }
.term:hover { background: #ffffff14 }
.term:has(:checked) { background: #ffffff24 }
.term:has(:focus-visible) { outline: 2px solid var(--foreground) }
.term:has(:disabled) { cursor: not-allowed }

.column { position: relative; height: 4.75rem; filter: brightness(0.68) }
:checked ~ .column { filter: none }

/* A raised pile's empty top sticks out of the chart, where it mustn't take a press. */
.pile { position: absolute; inset: 0; display: flex; flex-direction: column-reverse; transition: translate 0.15s; pointer-events: none }
.pile span { transition: height 0.15s }

.wanted :global(svg) { display: block; width: 0.7rem; height: 0.7rem; color: var(--foreground); fill: currentColor }
.term .wanted { position: absolute; top: 0.1rem; left: 50%; translate: -50% }

.years { font-size: 0.625rem; line-height: 1.7; letter-spacing: -0.03em; text-align: center; color: var(--muted-foreground); border-radius: 3px }
:checked ~ .years { background: var(--cicada); color: var(--background); font-weight: 700 }

.cicadas { background: var(--cicada) }
.company { background: var(--overlap) }
.resident { background: var(--bird) }
.boom { background: var(--boom) }

.legend { display: flex; flex-wrap: wrap; gap: 0.2rem 1rem; margin: 0; padding: 0; list-style: none; font-size: 0.8rem; color: var(--muted-foreground) }
.legend li { margin: 0 }
.legend span { display: inline-block; width: 0.65rem; height: 0.65rem; margin-right: 0.35rem; border-radius: 2px }

/* A high-contrast theme would give every bar one color, so the charts and their key keep their own,
   on their own ground. No column is dimmed there, and the chosen one has a frame instead. */
@media (forced-colors: active) {
  .picker, .legend li > span { forced-color-adjust: none; border-radius: 2px; box-shadow: 0 0 0 4px var(--card) }
  .picker, .legend .wanted { background: var(--card) }
  .column { filter: none }
  .years { color: var(--foreground) }
  .term:has(:checked) { z-index: 1; box-shadow: 0 0 0 2px var(--foreground) }
  .term:has(:focus-visible) { outline-offset: 3px }
  .legend span { margin-right: 0.55rem }
}
