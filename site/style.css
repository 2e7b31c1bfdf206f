@import "stet/look";

@palette { color: #e0a54b; gray: warm }

:root {
  --font-heading: "Iowan Old Style", "Palatino Linotype", Palatino, Georgia, "Liberation Serif", serif;
  --radius: 10px;
  --paper: #f3e8d2;
  --panel: #25211b;
  --gold: #e9b45e;
}

body { background: #171511 }

.game {
  display: grid;
  gap: 14px;
  max-width: 1400px;
  margin: 0 auto;
  padding: 14px 20px 28px;
  background: none;
  color: var(--paper);
}

.game p, .game h1, .game h2, .game h3 { margin: 0 }

.game > main {
  display: grid;
  grid-template-columns: minmax(0, 1fr) 350px;
  gap: 18px;
  align-items: start;
}

.scene { display: grid; gap: 10px; min-width: 0 }

@media (max-width: 900px) {
  .game { padding: 10px 10px 24px }
  .game > main { grid-template-columns: minmax(0, 1fr) }
}
