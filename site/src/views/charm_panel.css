.charm { display: grid; gap: 0.5rem }

h3 {
  display: flex;
  align-items: center;
  gap: 0.5rem;
  margin: 0;
  color: var(--quiet);
  font: 600 0.875rem var(--font-sans);
}

.step {
  display: grid;
  place-content: center;
  width: 1.25rem;
  height: 1.25rem;
  border-radius: 50%;
  background: var(--edge);
  color: white;
  font-size: 0.75rem;
}

.tiles { display: flex; gap: 0.375rem; margin-bottom: 0.375rem }

.tile, .choice {
  position: relative;
  display: grid;
  place-content: center;
  justify-items: center;
  gap: 1px;
  padding: 0;
  border-radius: var(--radius);
  font: italic 700 1.05rem / 1.15 var(--font-heading);
  transition: background-color 120ms, color 120ms, box-shadow 120ms;
}

.tile :global(svg), .choice :global(svg) { width: 1.25rem; height: 1.25rem }

.tile {
  flex: 1;
  min-width: 0;
  height: 4rem;
  border: 2px solid color-mix(in srgb, var(--tint) 55%, transparent);
  background: color-mix(in srgb, var(--tint) 10%, transparent);
  color: var(--tint);
}

.tile:hover:enabled { background: color-mix(in srgb, var(--tint) 24%, transparent) }

.tile[aria-pressed="true"], .tile[aria-pressed="true"]:hover:enabled {
  background: var(--tint);
  box-shadow: 0 0 18px color-mix(in srgb, var(--tint) 45%, transparent);
  color: #161226;
}

del { font-size: 0.75rem; line-height: 1; opacity: 0.75 }

.compass {
  display: grid;
  grid-template: repeat(3, clamp(2.75rem, 7.4dvh, 4.25rem)) / repeat(3, 1fr);
  gap: 0.25rem;
}

.choice { border: 2px solid transparent; background: #1b4a6e; color: #e4f2ff }
.choice:hover:enabled { background: #27668f }
.choice[aria-pressed="true"] { border-color: var(--tint); color: var(--tint) }
.unknown { border-radius: var(--radius); background: rgb(0 0 0 / 0.16) }

.key {
  position: absolute;
  inset: 0.2rem 0.35rem auto auto;
  color: var(--quiet);
  font: 0.65rem var(--font-sans);
  text-transform: uppercase;
}

@media (hover: none) {
  .key { display: none }
}

.dots {
  position: absolute;
  inset: 0.25rem auto 0.25rem 0.3rem;
  display: flex;
  flex-flow: column wrap;
  gap: 2px;
}

.dots i { width: 0.55rem; height: 0.55rem; border-radius: 50%; background: var(--tint) }

.actions { display: flex; gap: 0.375rem; margin-top: 0.25rem }
.actions button { height: 3rem }
.hint, .whisper { border-color: var(--edge); background: var(--panel) }
.hint:hover:enabled, .whisper:hover:enabled { background: var(--edge) }

.cast:disabled {
  border-color: var(--edge);
  background: var(--panel);
  color: var(--quiet);
  opacity: 1;
}

.cast { flex: 1; font: 700 1.25rem var(--font-heading) }

@media (width < 44rem) {
  .charm { grid-template-columns: 1fr 6rem; gap: 0.3rem 0.5rem }
  h3, .tiles { grid-column: 1 / -1; margin: 0 }
  h3 { font-size: 0.75rem }
  .step { width: 1rem; height: 1rem; font-size: 0.65rem }
  .tile { height: 2.9rem }
  .tile, .choice { font-size: 0.95rem }
  .tile :global(svg), .choice :global(svg) { width: 1rem; height: 1rem }
  del { display: none }
  .compass { grid-template-rows: repeat(3, 2.75rem) }
  .actions { flex-direction: column; gap: 0.25rem; margin: 0 }
  .actions button { height: 2.75rem; padding-inline: 0 }
}
