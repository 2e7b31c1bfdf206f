.help { width: min(600px, 100vw - 24px); max-width: none }

h2 { margin-bottom: 6px; outline: 0; font: 700 26px var(--font-heading) }
ol { display: grid; gap: 10px; margin: 14px 0 18px; padding-inline-start: 20px }
b { color: var(--gold) }
