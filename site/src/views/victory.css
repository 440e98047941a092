.victory { display: grid; justify-items: center; gap: 0.9rem; padding-block: 1.25rem 0.5rem }
h3 { margin: 0; color: var(--duck); font: 700 1.7rem var(--font-heading) }
.prize { font-size: 3rem; line-height: 0; filter: drop-shadow(0 0 14px rgb(255 216 74 / 0.45)) }

ul { display: grid; gap: 0.25rem; margin: 0; padding: 0; list-style: none }
li { display: flex; align-items: center; gap: 0.5rem; margin: 0; color: var(--quiet) }
li.done { color: white }
li.done :global(svg) { color: #b9f27c }

.primary { width: 100%; height: 3rem; font: 700 1.25rem var(--font-heading) }

@media (prefers-reduced-motion: no-preference) {
  .prize { animation: arrive 600ms cubic-bezier(0.3, 1.8, 0.5, 1) }
}

@keyframes arrive { from { scale: 0.3; rotate: -12deg; opacity: 0 } }

@media (width < 44rem) {
  .victory { gap: 0.5rem; padding-block: 0.25rem }
  .prize { font-size: 2.25rem }
}
