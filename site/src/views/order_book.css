.order-book { width: min(480px, 100vw - 16px); max-width: none; padding: 16px }

h2 { outline: 0; font: 700 26px var(--font-heading) }
.order-book p { margin-block: 6px }
small { display: block; font-size: 12px; line-height: 1.1; color: #bdb29d }

.primary { margin-top: 12px }
.small { background: #5b3f22; color: var(--paper) }
.small[aria-disabled=true] { background: none; box-shadow: none; color: var(--gold); opacity: 1 }
.opener { height: 32px; min-height: 0 }
