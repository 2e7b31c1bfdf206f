#projector { scroll-margin-bottom: 12px }

ul { display: grid; gap: 3px; margin: 0; padding: 0; list-style: none }
li { display: flex; align-items: center; gap: 8px; margin: 0 }
i { flex: none; width: 20px; height: 13px; border-radius: 4px }
b { margin-inline-start: auto; font-variant-numeric: tabular-nums }
