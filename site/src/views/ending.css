.ending { gap: 6px; border: 1.5px solid var(--gold); background: var(--lit-panel); text-align: center }

strong { font: 700 44px/1 var(--font-heading); color: var(--gold) }
button { margin-top: 6px }

ul { display: grid; gap: 3px; margin: 4px 0; padding: 0; list-style: none }
li { display: flex; justify-content: space-between; margin: 0 }
