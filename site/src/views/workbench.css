.workbench {
  display: grid;
  align-content: center;
  gap: 0.6rem;
  min-height: 17.75rem;
  padding: 0.85rem;
  border: 1px solid var(--edge);
  border-radius: 16px;
  background: var(--panel);
}

h3 { margin: 0; color: var(--duck); font: 700 1.25rem var(--font-heading) }
p { margin: 0; color: var(--quiet) }

.options { display: grid; gap: 0.25rem; color: var(--quiet); font-size: 0.85rem }
.segmented { display: flex; width: 100%; background: rgb(0 0 0 / 0.25) }
.segmented button { flex: 1; padding-inline: 0 }
.segmented button[aria-pressed="true"] { background: #27668f; color: white }

@media (width < 66rem) {
  .workbench {
    grid-area: 3 / 1 / auto / -1;
    grid-template-columns: repeat(auto-fit, minmax(9.5rem, 1fr));
    align-items: center;
    gap: 0.4rem 0.6rem;
    min-height: 8.5rem;
    padding: 0.6rem;
  }

  h3, p { grid-column: 1 / -1; line-height: 1.1 }
  p { font-size: 0.8rem }
}
