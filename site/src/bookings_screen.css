li { align-items: center; flex-wrap: wrap; gap: 0.5rem 1rem }
.story { flex: 1 1 14rem; overflow-wrap: anywhere }
.cost { display: grid; flex: 0 0 14rem }
.action { width: 5rem; margin-inline-start: auto; text-align: end }
.cost .warning { color: light-dark(#8a5a00, #e8b84a); font-weight: 600 }
