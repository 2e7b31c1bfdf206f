/* The scale's labels are in the margin. */
.chart { display: block; width: calc(100% - 36px); margin-left: 36px; overflow: visible }

text { fill: var(--faded-paper); font-size: 12px }
.kilos { text-anchor: end; dominant-baseline: central }
.level { stroke: #fff2 }
.tick, .new-year { stroke: #fff5 }
.eaten { fill: none; stroke: var(--faded-paper); stroke-dasharray: 2 2 }

.key { display: flex; flex-wrap: wrap; gap: 0 12px; margin: 0; padding: 0; list-style: none }
.key li { display: flex; align-items: center; gap: 5px; margin: 0 }
.key svg { flex: none }
