.milestone, .verdict { border: 1px solid #8a6a2e; border-radius: var(--radius); background: radial-gradient(at top, #f6bd4f22, transparent 75%), var(--card); text-align: center }
p { margin: 0; color: var(--muted-foreground) }
.milestone { padding: 0.45rem 1rem }
b, h2 { color: var(--cicada) }

.verdict { display: grid; gap: 0.5rem; justify-items: center; padding: 2.5rem 1rem }
h2 { margin: 0; font-size: clamp(1.5rem, 4vw, 2.2rem) }
.row { justify-content: center; margin-top: 0.9rem }
