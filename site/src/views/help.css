h3 { margin: 0; color: var(--duck); font: 700 1.1rem var(--font-heading) }

.rules, .keys {
  display: grid;
  grid-template-columns: repeat(auto-fit, minmax(14rem, 1fr));
  gap: 0.75rem;
}

.keys { column-gap: 2.5rem; margin-top: 0.25rem }
.keys > * { margin: 0 }

.rule { padding: 0.85rem; border-radius: var(--radius); background: var(--panel) }
.rule p { margin: 0; color: var(--quiet) }

.example { display: grid; justify-items: center; margin-block: 0.6rem; color: var(--quiet) }
.strip { display: flex; gap: 2px }

.strip span {
  display: grid;
  place-content: center;
  width: 2.25rem;
  height: 2.25rem;
  border-radius: 5px;
  background: #1f6187 center / 85% no-repeat;
  color: #ff8fb8;
  font-weight: 700;
}

.strip .duck { background-image: url(../../public/duck.svg) }

.strip .rock {
  background-image: radial-gradient(closest-side, #8487a0 72%, #4d4f63 76% 96%, transparent);
  background-size: 88% 68%;
}

.topic { margin-top: 0.25rem }
