h3 { margin: 0.9rem 0 0.4rem; color: var(--quiet); font: italic 1.1rem var(--font-heading) }

.ponds { display: grid; gap: 0.5rem; margin: 0 }
.lessons { grid-template-columns: repeat(6, 1fr) }
.outdoors { grid-auto-flow: column; grid-auto-columns: 1fr }
.outdoors b { color: var(--duck) }
.outdoors b :global(svg) { width: 1.5rem; height: 1.5rem }
.outdoors .title { color: white; font: 700 1.05rem var(--font-heading) }

a {
  display: grid;
  grid-template-rows: auto 1fr 1em;
  justify-items: center;
  align-items: center;
  gap: 0.15rem;
  padding: 0.45rem 0.25rem 0.55rem;
  border: 1px solid var(--edge);
  border-radius: var(--radius);
  background: var(--panel);
  color: white;
  text-align: center;
  text-decoration: none;
}

a:hover { background: var(--edge) }
a[aria-current] { border-color: var(--duck) }
b { font: 700 1.3rem / 1.1 var(--font-heading) }
.title { color: var(--quiet); font-size: 0.8rem; line-height: 1.2 }

@media (width < 44rem) {
  .lessons { grid-template-columns: repeat(3, 1fr) }
}
