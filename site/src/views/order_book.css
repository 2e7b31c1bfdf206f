.order-book { width: min(480px, 100vw - 16px); max-width: none; padding: 16px }

h2 { outline: 0; font: 700 26px var(--font-heading) }
.order-book p { margin-block: 6px }

.primary { margin-top: 12px }
.small { background: var(--bark); color: var(--paper) }
.small[aria-disabled=true] { background: none; box-shadow: none; color: var(--gold); opacity: 1 }
.opener { height: 32px; min-height: 0 }
