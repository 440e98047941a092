h3 { margin: 0.9rem 0 0.4rem; color: var(--quiet); font: italic 1.1rem var(--font-heading) }

.ponds { display: grid; gap: 0.5rem; margin: 0 }
.lessons { grid-template-columns: repeat(6, 1fr) }
.outdoors { grid-auto-flow: column; grid-auto-columns: 1fr }
.outdoors b { color: var(--duck) }
.outdoors b :global(svg) { width: 1.5rem; height: 1.5rem }
.outdoors .title { color: white; font: 700 1.05rem var(--font-heading) }

a {
  position: relative;
  display: grid;
  grid-template-rows: auto 1fr 1em;
  justify-items: center;
  align-items: center;
  gap: 0.15rem;
  padding: 0.45rem 0.25rem 0.55rem;
  border: 1px solid var(--edge);
  border-radius: var(--radius);
  background: var(--panel);
  color: white;
  text-align: center;
  text-decoration: none;
}

a:hover { background: var(--edge) }
a[aria-current] { border-color: var(--duck) }
b { font: 700 1.3rem / 1.1 var(--font-heading) }
.title { color: var(--quiet); font-size: 0.8rem; line-height: 1.2 }

.begun {
  position: absolute;
  inset: -0.4rem 0.3rem auto auto;
  padding: 0 0.35rem 0.05rem;
  border-radius: 0.5rem;
  background: #7fe3ff;
  color: #0b1428;
  font-size: 0.7rem;
  font-weight: 700;
  line-height: 1.2;
}

.grades { grid-template-columns: repeat(3, 1fr) }

.grade {
  display: flex;
  border: 1px solid var(--edge);
  border-radius: var(--radius);
  background: var(--panel);
}

.grade.current { border-color: var(--duck) }

.grade button {
  display: grid;
  flex: 1;
  justify-content: start;
  gap: 0.25rem;
  padding: 0.55rem 0.7rem;
  border-radius: inherit;
  color: white;
  text-align: start;
}

.grade button:hover { background: var(--edge) }
.grade b { display: flex; align-items: center; gap: 0.15rem; font-size: 1.15rem }
.grade b :global(svg) { color: var(--quiet) }

.play-on {
  display: flex;
  padding: 0 0.7rem;
  border-width: 0;
  border-inline-start-width: 1px;
  border-start-start-radius: 0;
  border-end-start-radius: 0;
  color: var(--duck);
  font-weight: 600;
  white-space: nowrap;
}

.standing { color: var(--quiet); font-size: 0.8rem }
.standing span { white-space: nowrap }

.flood-heading {
  display: flex;
  flex-wrap: wrap;
  align-items: center;
  gap: 0.4rem 0.9rem;
  margin-block: 0 0.4rem;
}

.flood-heading h3 { margin: 0; color: white; font: 700 1.3rem var(--font-heading) }

/* The floods scroll by themselves, so that the way back stays in sight. */
.floods {
  grid-template-columns: repeat(10, 1fr);
  max-height: max(8rem, 100dvh - 12rem);
  margin-inline: -0.4rem;
  padding: 0.5rem 0.4rem 0.4rem;
  overflow-y: auto;
}

.floods a { grid-template-rows: auto 1em; padding: 0.55rem 0 0.35rem; font-size: 0.85rem }
.floods b { font-size: 1.1rem }

@media (width < 44rem) {
  .lessons { grid-template-columns: repeat(3, 1fr) }
  .grades { grid-template-columns: 1fr }
  .floods { grid-template-columns: repeat(5, 1fr); max-height: max(8rem, 100dvh - 14rem) }
}
