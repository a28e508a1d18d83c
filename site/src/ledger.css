.ledger { display: grid; grid-template-columns: minmax(0, 1fr); gap: 0.6rem; margin-top: 1.5rem }
header { display: flex; justify-content: space-between; align-items: center }
h2 { margin: 0; font-size: 1.3rem }
