header { display: flex; flex-wrap: wrap; gap: 0.5rem 1.75rem; align-items: center }
hgroup { display: block; margin-right: auto }
h1 { margin: 0; font-size: clamp(1.45rem, 4vw, 1.8rem); line-height: 1.15 }
p { margin: 0; font-size: 0.875rem; color: var(--muted-foreground) }

dl { display: flex; gap: 1.75rem; margin: 0 }
dt { font-size: 0.7rem; font-weight: 400; letter-spacing: 0.06em; text-transform: uppercase; color: var(--muted-foreground) }
dd { margin: 0; font: 1.35rem / 1.1 var(--font-heading); font-variant-numeric: lining-nums; color: var(--cicada) }
.tools { display: flex; flex-wrap: wrap; gap: 0.15rem }
