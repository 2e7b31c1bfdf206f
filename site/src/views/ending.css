.ending { gap: 6px; border: 1.5px solid var(--gold); background: #382d1c; text-align: center }

strong { font: 700 44px/1 var(--font-heading); color: var(--gold) }
button { margin-top: 6px }
