.purse-bar {
  position: sticky;
  top: 0;
  z-index: 6;
  display: flex;
  align-items: center;
  gap: 24px;
  height: var(--purse-bar);
  padding-inline: 14px 4px;
  border-radius: 12px;
  background: var(--panel);
  box-shadow: 0 0 0 4px var(--night);
}

.purse-bar p { display: flex; align-items: baseline; gap: 0 6px; white-space: nowrap }
span { font-size: 13px; color: var(--faded-paper) }
strong { font: 700 20px/1 var(--font-heading); color: var(--gold) }

#next-order { flex: 1; min-width: 0 }
.short b { color: #ff9f8a }

@media (max-width: 540px) {
  .purse-bar { gap: 14px; padding-inline-start: 10px }
  .purse-bar p { flex-direction: column; line-height: 1.15 }
  span { font-size: 12px }
}
