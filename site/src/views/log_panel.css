.voices { display: grid; grid-template-columns: 1fr 1fr; gap: 0 6px; margin: 0 }
.voices div { display: flex; align-items: baseline; gap: 6px }
dt { margin: 0; font: italic 700 16px var(--font-heading) }
dd { margin: 0; font-size: 12.5px; color: var(--faded-paper); white-space: nowrap }

.gauge { position: relative; height: 8px; margin: 3px 0; border-radius: 4px; background: #0006 }
.gauge i { display: block; height: 100%; border-radius: 4px; transition: width 0.3s }
.gauge b { position: absolute; top: -3px; width: 2px; height: 14px; background: var(--paper) }

strong { color: var(--paper) }

.forces { display: grid; grid-template-columns: 1fr 1fr; gap: 6px 10px }
.forces button { min-height: 40px; background: var(--bark); color: var(--paper); font-size: 16px }
.forces button:hover:enabled { background: #74502a }

#forecast { grid-column: 1 / -1 }
#forecast.figures { color: var(--gold) }

/* The two buttons are side by side, each over its own hint. */
.remedies { display: grid; grid-template-columns: 1fr 1fr; gap: 6px 10px }
.remedies button { grid-row: 1 }
