.top-bar { display: flex; flex-wrap: wrap; align-items: center; gap: 10px clamp(12px, 4vw - 24px, 28px) }

h1 { font-size: 15px; font-style: italic; font-weight: 400; line-height: 1.05; color: var(--gold) }
h1 span { display: block; font-size: 27px; font-style: normal; font-weight: 700; color: var(--paper) }

strong { font: 700 20px/1.2 var(--font-heading) }
p span { font-size: 13px; color: var(--muted-foreground) }

.calendar { flex: 1 1 230px; display: grid; gap: 5px }
.calendar p { display: flex; align-items: baseline; justify-content: space-between; gap: 10px }

.months { display: flex; align-items: center; gap: 2px; height: 12px }
.months i { flex: 1; height: 6px; border-radius: 2px }
.months .spring { background: #a9cb62 }
.months .summer { background: #4b8a48 }
.months .autumn { background: #dc8a36 }
.months .winter { background: #b9c8dc }
.months .past { opacity: 0.22 }
.months .now { height: 12px; box-shadow: 0 0 0 1.5px var(--paper) }

.basket { display: grid; min-width: 84px }
.basket strong { color: var(--gold) }

.waiting, .extras { display: flex; gap: 6px }

@media (max-width: 900px) {
  .top-bar { display: grid; grid-template-columns: 1fr auto; gap: 6px 12px }
  h1 { grid-area: 1 / 1 / 2 / -1 }
  h1 span { font-size: 23px }
  .extras { grid-area: 1 / 2; justify-content: end }
  .calendar { grid-column: 1 / -1 }
}

@media (max-width: 540px) {
  .top-bar { gap: 4px 8px }
  .basket span { line-height: 1 }
  .waiting button { padding-inline: 8px }
}
