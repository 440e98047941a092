@import "stet/look";

@palette { color: #ffd84a; gray: cool }

:root {
  --font-heading: "Iowan Old Style", "Palatino Linotype", Palatino, Georgia, serif;
  --radius: 10px;
  --duck: #ffd84a;
  --panel: rgb(150 190 255 / 0.07);
  --edge: rgb(170 205 255 / 0.16);
  --quiet: #a9bad3;
}

body { background: radial-gradient(ellipse at 50% 45%, #16304a, #0b1428 75%) fixed #0b1428 }

.page {
  display: grid;
  grid-template-rows: auto 1fr;
  min-height: 100dvh;
  background: none;
}

.page > header {
  display: flex;
  align-items: center;
  gap: 0.25rem;
  height: 3.75rem;
  padding-inline: 1.5rem;
}

.page > header [aria-pressed]:not(:hover) { background: none; color: inherit }

h1 { margin: 0 auto 0 0; color: var(--duck); font-size: 1.6rem; white-space: nowrap }

main {
  display: grid;
  grid-template-columns: 15.5rem minmax(0, calc(100dvh - 7.5rem)) 20rem;
  align-items: center;
  justify-content: center;
  align-content: center;
  gap: 1.25rem;
  padding: 0 1.5rem 1rem;
}

.stage { position: relative }

#pond { display: block; width: 100%; height: auto; aspect-ratio: 1 }

.controls {
  display: grid;
  grid-template: auto minmax(7rem, 1fr) / minmax(0, 1fr);
  gap: 0.75rem;
  height: min(39rem, 100dvh - 5rem);
  min-height: min-content;
  padding: 1rem;
  border: 1px solid var(--edge);
  border-radius: 16px;
  background: var(--panel);
}

/* Each place in a charm has a color. */
.tint-0 { --tint: #ff9ec4 }
.tint-1 { --tint: #7fe3ff }
.tint-2 { --tint: #b9f27c }
.tint-3 { --tint: #ffb27a }
.tint-4 { --tint: #c9adff }

.star-total {
  display: flex;
  align-items: center;
  gap: 0.3rem;
  margin-inline: 0.5rem;
  font-weight: 600;
}

.star-total svg { color: var(--duck); fill: currentColor }

.brief { display: grid; gap: 1rem }
.brief hgroup p { margin: 0; color: var(--quiet); font-size: 0.85rem }
.brief h2 { margin: 0; font: 700 1.7rem / 1.15 var(--font-heading) }

/* Without room for three columns, the title, the note and a small poster go along the top. */
@media (width < 66rem) {
  main {
    grid-template-columns: minmax(0, max(19rem, 100dvh - 15rem)) 20rem;
    align-content: start;
    align-items: start;
    gap: 0.5rem 1rem;
  }

  .brief {
    grid-column: 1 / -1;
    grid-template-columns: 1fr auto;
    gap: 0.35rem 0.75rem;
    align-items: center;
  }

  .brief hgroup {
    display: flex;
    flex-flow: row-reverse wrap-reverse;
    justify-content: start;
    align-items: baseline;
    gap: 0 0.6rem;
  }

  .brief h2 { font-size: 1.25rem }
  .controls { height: auto; grid-template-rows: auto fit-content(12rem) }
}

/* On a phone, the pond leaves just enough height for the charm to be seen with it. */
@media (width < 44rem) {
  .page > header { height: 3rem; padding-inline: 0.75rem 0.25rem; gap: 0 }
  .page > header button { padding-inline: 0.6rem }
  h1 { font-size: 1.25rem }
  main { grid-template-columns: minmax(0, 1fr); gap: 0.15rem; padding-inline: 0.5rem }
  .brief { column-gap: 0.4rem; padding-inline: 0.25rem }
  .stage { justify-self: center; width: min(100%, max(20rem, 100dvh - 29rem)) }
  .controls { padding: 0.6rem }
}
