.rules { display: grid; gap: 0.7rem; outline: none; scroll-margin-top: 2rem }
h2 { margin: 0; font-size: 1.5rem }
p { margin: 0; font-size: 0.92rem }
b { color: var(--cicada) }
