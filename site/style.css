@import "stet/look";

@palette { color: #e0a54b; gray: warm }

:root {
  --font-heading: "Iowan Old Style", "Palatino Linotype", Palatino, Georgia, "Liberation Serif", serif;
  --radius: 10px;
  --paper: #f3e8d2;
  --faded-paper: #bdb29d;
  --night: #171511;
  --panel: #25211b;
  --lit-panel: #382d1c;
  --bark: #5b3f22;
  --gold: #e9b45e;
  --ink-on-gold: #2a1c0b;
}

html, body { background: var(--night) }

.game {
  --purse-bar: 0px;
  display: flex;
  flex-direction: column;
  gap: 14px;

  /* The picture is as large as will fit the window's height. */
  max-width: clamp(1040px, (100vh - 150px - var(--purse-bar)) * 1.6 + 408px, 1640px);
  margin: 0 auto;
  padding: 14px 20px 28px;
  background: none;
  color: var(--paper);
}

.game:has(.purse-bar) { --purse-bar: 40px }

/* The keyboard's focus has to stop below the purse. */
.game > main * { scroll-margin-top: var(--purse-bar) }

.game p, .game h1, .game h2, .game h3 { margin: 0 }

.game > main {
  display: grid;
  grid-template-columns: minmax(0, 1fr) 350px;
  gap: 18px;
  align-items: start;
}

/* On the right, a toast would cover the last panel's buttons. */
.toasts { --toasts-inset: auto auto 1rem 1rem }

.scene { display: grid; gap: 10px; min-width: 0 }

.scene > [role=tabpanel] { position: relative; padding: 0 }

.ledger, .woodpile { grid-column: 1 / -1; grid-template-columns: minmax(0, 1fr) }

:is(.ledger, .woodpile) :is(div, table, thead, tr, th, td) { background-color: transparent }

/* A table of a few short columns, which fits a phone as it is. */
.compact table { min-width: 0 }
.compact :is(th, td) { padding-inline: 4px }
.compact td:first-child { white-space: normal }
.compact small { display: block; font-size: 12px; line-height: 1.1; color: var(--faded-paper) }

.game aside { display: grid; gap: 10px; outline: 0 }

.panel { display: grid; gap: 12px; padding: 14px 16px; border-radius: 14px; background: var(--panel) }
.panel h2, .panel h3 { font-family: var(--font-heading); font-weight: 700 }
.panel h2 { font-size: 22px; line-height: 1.15 }
.panel h3 { font-size: 18px; color: var(--gold) }
.panel .heading { display: flex; align-items: center; justify-content: space-between; gap: 10px }
.panel .step { display: grid; gap: 8px; padding-top: 12px; border-top: 1px solid #ffffff14 }
.panel .step:first-child { padding-top: 0; border: 0 }
.panel .step .segmented { display: grid; grid-auto-columns: 1fr; grid-auto-flow: column; width: auto }
.panel .hint { font-size: 13px; line-height: 1.4; color: var(--faded-paper) }

.places[role=tablist] { display: grid; grid-template-columns: repeat(4, minmax(0, 1fr)); gap: 8px; overflow: visible; border: 0; box-shadow: none }
.places [role=tab] {
  position: relative;
  justify-content: start;
  gap: 10px;
  height: auto;
  margin: 0;
  padding: 6px 12px;
  border: 1.5px solid transparent;
  border-radius: 12px;
  background: var(--panel);
  box-shadow: none;
  color: var(--paper);
  text-align: start;
}
.places [role=tab][aria-selected=true] { border-color: var(--gold); background: var(--lit-panel) }
.place-number { font: 700 24px var(--font-heading); color: var(--gold) }
.place-name { min-width: 0; overflow: hidden; line-height: 1.25; text-overflow: ellipsis }
.place-name small { display: block; font-size: 12px; font-weight: 400; color: var(--faded-paper) }

/* This sits on its tab's edge, so that the log doesn't move under the pointer when it appears. */
.glance {
  position: absolute;
  right: 8px;
  bottom: -9px;
  padding: 0 7px;
  border-radius: 8px;
  background: var(--bark);
  font-size: 12px;
  line-height: 16px;
}
.glance.crop { background: var(--gold); color: var(--ink-on-gold) }

/* The style sheets change at three widths. A window has one column up to 900 pixels, is narrow up
   to 640, and is a phone's up to 540. state/screen.stet has that last width too. */
@media (max-width: 900px) {
  .game { padding: 10px 10px 24px }
  .game > main { grid-template-columns: minmax(0, 1fr) }
}

@media (max-width: 640px) {
  .places[role=tablist] { gap: 5px }
  .places [role=tab] { gap: 4px; height: 44px; padding: 0 0 0 6px }
  .place-name small { display: none }
  .glance, .glance.crop { position: static; display: block; padding: 0; background: none; color: var(--gold) }
}

/* A phone has to show everything down to Thump and Soak at once, even under a long message. */
@media (max-width: 540px) {
  .game { gap: 4px; padding-top: 6px }
  .scene { gap: 6px }
  .panel { gap: 8px; padding-block: 10px }
  .panel .step { gap: 5px; padding-top: 8px }
}

/* In a tall, narrow window the picture stays in view while the controls scroll under it. */
@media (max-width: 640px) and (min-height: 700px) {
  .game > main { display: flex; flex-direction: column; align-items: stretch; gap: 4px }
  .scene { position: sticky; top: var(--purse-bar); z-index: 5; padding: 4px 0 6px; background: var(--night) }
  .ledger, .woodpile { margin-top: 6px }

  /* The keyboard's focus has to stop below the picture, its tabs and the longest notice. */
  .game :is(aside, .ledger, .woodpile) * { scroll-margin-top: calc(66.7vw + 180px + var(--purse-bar)) }
}
