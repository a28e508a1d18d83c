.controls { display: flex; gap: 0.5rem 1rem; justify-content: space-between; align-items: center; min-height: 3.25rem; outline: none }
hgroup { display: flex; flex-flow: row wrap; gap: 0 0.8rem; align-items: baseline; min-width: 0 }
h2 { margin: 0; font-size: 1.3rem }
p { width: 100%; margin: 0; font-size: 0.875rem; color: var(--muted-foreground) }
#payout { width: auto; font-weight: 600; color: var(--cicada) }
.lost, #payout.lost { color: var(--loss) }
.primary { min-width: 11.5rem }
.ride { min-width: 8rem }
.buttons { display: flex; flex: none; gap: 0.4rem }

@media (width < 800px) {
  .controls { flex-direction: column; align-items: stretch }
  .buttons { flex-wrap: wrap }
  .buttons button { flex: auto }
}
