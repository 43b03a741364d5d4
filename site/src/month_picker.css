.month-picker { --gap: 0.25rem }
h2 { min-width: 9.5rem; margin: 0; text-align: center }

@media print { a { display: none } }
