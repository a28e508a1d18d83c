.next { position: sticky; top: 0; z-index: 2; display: grid; grid-auto-flow: column; grid-auto-columns: minmax(0, 1fr); gap: 0.6rem; margin: 0; padding: 0.3rem 0; list-style: none; background: var(--background); font-size: 0.85rem }
li { display: flex; flex-wrap: wrap; gap: 0 0.6rem; align-content: start; margin: 0; padding: 0.25rem 0.85rem; border: 1px solid var(--border); border-radius: var(--radius); background: var(--card) }
.terms { margin-right: auto; color: var(--muted-foreground) }
.terms span { display: inline-block; white-space: pre-wrap }

.standing { display: inline-flex; gap: 0.3em; align-items: center }
.mark { display: inline-flex; flex: none }
.mark :global(svg) { width: 1em; height: 1em; stroke-width: 3 }
.mark-met { color: var(--overlap) }
.mark-missed { color: var(--loss) }
.mark-on_course { color: var(--cicada) }
.mark-on_course :global(svg) { fill: currentColor }
.mark-open { color: var(--muted-foreground) }

.commissions { display: grid; grid-template-columns: minmax(0, 1fr); gap: 0.4rem; margin-top: 1.5rem }
h2 { margin: 0; font-size: 1.3rem }
p { margin: 0; font-size: 0.875rem; color: var(--muted-foreground) }

/* The standing gets a line of its own, so that the plan doesn't jump when its words change. */
@media (width < 1140px) { li { flex-flow: column } }
@media (width < 600px) { .next { gap: 0.3rem; font-size: 0.72rem } li { padding-inline: 0.4rem } }
