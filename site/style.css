@import "stet/look";

@palette { color: #f5b93c; gray: cool }

:root {
  --amber: #f7c04a;
  --cream: #f5f1e6;
  --brass: #b08d4a;
  --radius: 8px;
}

/* The station hall, lit from above the board. */
body {
  min-height: 100dvh;
  background: radial-gradient(90rem 44rem at 50% -6rem, #39414d, #1a1e24 62%, #121418) no-repeat #121418;
}

.hall {
  display: grid;
  grid-template-columns: minmax(0, 1fr);
  gap: 1rem;
  background: none;
  max-width: 106rem;
  margin-inline: auto;
  padding: 1rem clamp(0.5rem, 3vw, 2.5rem) 2.5rem;
}

.hall > header {
  display: flex;
  flex-wrap: wrap;
  align-items: center;
  justify-content: space-between;
  gap: 0.6rem 1.5rem;
}

/* A row's number mustn't change a button's width, or the board could move under a finger. */
.hall > header button { font-variant-numeric: tabular-nums }

h1 {
  color: var(--amber);
  font-size: clamp(1.15rem, 4.6vw, 1.6rem);
  letter-spacing: 0.06em;
  text-transform: uppercase;
}

h1 span { color: var(--cream); font-weight: 400 }
hgroup p { color: #b6bcc6 }
hgroup b { color: var(--cream); font-weight: 600 }

/* At these widths, the buttons would otherwise take another line and push the board off the screen. */
@media (width < 29rem), (56rem <= width < 77rem) {
  .hall > header .row { gap: 0.35rem }
  .hall > header button { min-width: 2.75rem; padding-inline: 0.5rem; font-size: min(1em, 4.8vw) }
  .hall > header button:not(.sound) svg { display: none }
  .hall > header .sound span { display: none }
}

@media (56rem <= width < 77rem) {
  hgroup p { font-size: 0.92em }
}

.panels { display: flex; flex-wrap: wrap; gap: 1rem }

.panel {
  position: relative;
  display: flex;
  flex: 1 1 20rem;
  flex-direction: column;
  min-width: 0;
  gap: 0.55rem;
  margin: 0;
  padding: 0.85rem 1.1rem 1rem;
  border: 1px solid #2c3037;
  border-radius: 12px;
  background: #191c21;
}

.panel h2 { color: #a7adb7; font-size: 0.78rem; letter-spacing: 0.14em; text-transform: uppercase }
.panel > * { margin: 0 }
.panel p { font-size: 0.9rem }
