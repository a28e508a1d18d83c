@import "stet/look";

@palette { color: #f2b544; gray: warm }

:root {
  --font-heading: "Iowan Old Style", "Palatino Linotype", Palatino, Georgia, "Liberation Serif", serif;
  --radius: 10px;
  --cicada: #f6bd4f;
  --bird: #6580ab;
  --boom: #d9573f;
  --overlap: #8ccf9b;
  --loss: #f59a86;
}

/* A control that takes the focus is scrolled clear of the next commissions, which stay on top. */
html { scroll-padding-top: 7rem }

/* A tip is only there to be read, so the pointer reaches whatever it covers. */
.tip { pointer-events: none }

/* A press that leaves an unreadable egg field brings up a notice, which mustn't take that press. */
main:active ~ #notices { pointer-events: none }

main { display: grid; grid-template-columns: minmax(0, 1fr); gap: 0.7rem; max-width: 84rem; margin: auto; padding: 0.75rem 1rem 3rem }
h1, h2, h3 { font-family: var(--font-heading); font-weight: 500; letter-spacing: 0 }
