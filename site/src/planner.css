.planner { display: grid; gap: 0.6rem; min-width: 0; margin: 0; padding: 0; border: 0; transition: opacity 0.3s }
.planner:disabled { opacity: 0.2; pointer-events: none; transition: none }
.woods { display: grid; grid-template-columns: repeat(4, 1fr); gap: 0.6rem }
footer { display: flex; flex-wrap: wrap; gap: 0.6rem; justify-content: space-between; align-items: center }
footer label { font-size: 0.8rem; font-weight: 400; color: var(--muted-foreground) }

@media (width < 1140px) { .woods { grid-template-columns: 1fr 1fr } }
@media (width < 600px) { .woods { grid-template-columns: 1fr } }
