@import "stet/look";

@palette { color: #ffd84a; gray: cool }

:root {
  --font-heading: "Iowan Old Style", "Palatino Linotype", Palatino, Georgia, serif;
  --radius: 10px;
  --duck: #ffd84a;
  --panel: rgb(150 190 255 / 0.07);
  --edge: rgb(170 205 255 / 0.16);
  --quiet: #a9bad3;
}

body { background: radial-gradient(ellipse at 50% 45%, #16304a, #0b1428 75%) fixed #0b1428 }

.page {
  display: grid;
  grid-template-rows: auto 1fr;
  min-height: 100dvh;
  background: none;
}

.page > header {
  display: flex;
  align-items: center;
  gap: 0.25rem;
  height: 3.75rem;
  padding-inline: 1.5rem;
}

h1 { margin-inline-end: auto; color: var(--duck); font-size: 1.6rem; white-space: nowrap }

main {
  display: grid;
  grid-template-columns: 15.5rem minmax(0, calc(100dvh - 5rem)) 20rem;
  align-items: start;
  justify-content: center;
  align-content: center;
  gap: 1.25rem;
  padding: 0 1.5rem 1rem;
}

.stage { position: relative }

#pond { display: block; width: 100%; height: auto; aspect-ratio: 1 }
