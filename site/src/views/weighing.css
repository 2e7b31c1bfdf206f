svg { display: block; width: 100% }

.tick { fill: #fff2 }
.eaten { fill: none; stroke: #bdb29d; stroke-width: 2; stroke-dasharray: 4 4 }
.parched { fill: #d9814a }
.dry { fill: #d3b578 }
.damp { fill: #7fb3a2 }
.sodden { fill: #5795cc }
