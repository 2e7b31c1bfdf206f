button { position: absolute; min-height: 0; padding: 0; background: none; cursor: pointer }

.site::after {
  content: "";
  position: absolute;
  top: 50%;
  left: 50%;
  width: 36%;
  aspect-ratio: 1;
  translate: -50% -50%;
  border: 1.5px dashed #fff;
  border-radius: 50%;
  background: #0006;
  opacity: 0.65;
}
.site[aria-pressed=true]::after { opacity: 0 }
.site:hover::after { width: 58%; border-style: solid; background: none; opacity: 1 }
.site:disabled { cursor: not-allowed }
.site:disabled::after { opacity: 0 }

.spot { border-radius: 12px; transition: box-shadow 0.12s, background 0.12s }
.spot:hover { background: #fff1; box-shadow: inset 0 0 0 2px #fff8 }

.pick span {
  position: absolute;
  bottom: 0;
  left: 50%;
  display: flex;
  align-items: center;
  gap: 6px;
  padding: 0.45em 0.9em;
  translate: -50%;
  border-radius: 10px;
  background: var(--gold);
  box-shadow: 0 3px 14px #0008;
  color: var(--ink-on-gold);
  white-space: nowrap;
}
.pick:hover span { background: #f7cb80 }

@media (max-width: 640px) {
  .pick span { padding: 0.1em 0.7em; font-size: 13px }
}
