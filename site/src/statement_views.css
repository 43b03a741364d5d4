.lines { display: grid; overflow-wrap: anywhere }
.lines small { color: var(--muted-foreground) }
.amount { text-align: end }
