.sheet-dialog { width: 54rem; max-width: calc(100vw - 1.5rem); background: #14223d }
header { display: flex; align-items: center; justify-content: space-between }
h2 { margin: 0; font: 700 1.5rem var(--font-heading) }
