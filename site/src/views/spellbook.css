.spellbook { display: grid; grid-template-rows: auto minmax(0, 1fr); gap: 0.25rem; min-height: 0 }
.row { --gap: 0 }
h3 { margin: 0; font: 600 0.95rem var(--font-sans) }
h3.over { color: #ffb38a }

ol { margin: 0; padding: 0; overflow-y: auto; list-style: none; scrollbar-width: thin }
li { margin: 0 }

li button {
  display: flex;
  align-items: baseline;
  gap: 0.5rem;
  width: 100%;
  padding: 0.2rem 0.4rem;
  border-radius: 6px;
  color: var(--quiet);
}

li button:hover { background: var(--edge) }
li:last-child button { background: var(--panel); color: white; cursor: default }

.ordinal { min-width: 0.75rem; font-size: 0.8rem }
.words { font: italic 0.95rem var(--font-heading) }
.changed { color: var(--tint); font-weight: 700; text-decoration: underline }
.ducks { margin-inline-start: auto; font-size: 0.8rem; white-space: nowrap }
