li { align-items: center; flex-wrap: wrap; gap: 0.5rem 1rem }
.list > li { align-items: start }
.story { flex: 1 1 14rem; overflow-wrap: anywhere }
.story .row { margin-top: 0.5rem }
.days { display: grid; flex: 1 1 28rem; gap: 0.5rem; margin: 0; padding: 0 }
.days li { display: flex; flex-wrap: nowrap }
.rate { font-variant-numeric: tabular-nums }
.cost { display: grid; flex: 1 }
.action { margin-inline-start: auto; text-align: end }
.cost .warning { color: light-dark(#8a5a00, #e8b84a); font-weight: 600 }
