span { display: contents }
input { width: 6rem; flex: none; text-align: right; color: var(--foreground) }
