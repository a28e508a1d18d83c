.wood { display: grid; gap: 0.5rem; align-content: start; min-width: 0; padding: 0.75rem 0.85rem; border: 1px solid var(--border); border-radius: var(--radius); background: var(--card); outline: none }
.wood.used { border-color: #8a6a2e }

header { display: flex; flex-wrap: wrap; justify-content: space-between; align-items: baseline }
h3 { margin: 0; font-size: 1.15rem }
header p { margin: 0; font-size: 0.8rem; color: var(--muted-foreground) }
.rhythm, .behind { width: 100% }
header .behind { color: var(--loss) }

.clutch { display: grid; gap: 0.4rem; grid-template-columns: minmax(0, 1fr) }
.clutch + .clutch { padding-top: 0.5rem; border-top: 1px dashed var(--border) }

.eggs { display: flex; gap: 0.45rem; align-items: center; font-size: 0.8rem; color: var(--muted-foreground) }

.forecast { min-height: 2lh; margin: 0; font-size: 0.85rem; color: var(--muted-foreground) }
.forecast b { color: var(--cicada) }
.payout, .blurred { display: block }
.blurred { color: var(--overlap) }
.doomed { color: var(--loss) }
.add { justify-self: start; font-size: 0.8rem }
