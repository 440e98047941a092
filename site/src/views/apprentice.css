.apprentice { display: grid; gap: 0.25rem }

.speech {
  position: relative;
  display: grid;
  align-items: center;
  min-height: 5rem;
  padding: 0.7rem 0.85rem;
  border-radius: 14px;
  background: var(--bubble);
  color: #1d1a3a;
  font-size: 0.925rem;
  line-height: 1.35;
  --bubble: #eef1ff;
}

.speech.advising { --bubble: #fff3b0 }

.speech::after {
  content: "";
  position: absolute;
  inset: calc(100% - 1px) auto auto 8rem;
  width: 1.1rem;
  height: 1rem;
  background: var(--bubble);
  clip-path: polygon(25% 0, 100% 0, 0 100%);
}

.speech p { grid-area: 1 / 1; margin: 0 }
.hushed { visibility: hidden }

.chant { color: #5544b0; font: italic 700 1.4rem / 1.15 var(--font-heading); text-align: center }
.chant::first-letter { text-transform: uppercase }

svg {
  height: clamp(5rem, 15dvh, 9rem);
  margin-inline-start: 1rem;
  mask: linear-gradient(black 88%, transparent);
}

.features {
  fill: none;
  stroke: #3a2418;
  stroke-width: 2.6;
  stroke-linecap: round;
  stroke-linejoin: round;
}

.spark { opacity: 0.45 }
.chanting .spark, .delighted .spark { opacity: 1 }
.arm { transform-origin: 86px 118px }

@media (prefers-reduced-motion: no-preference) {
  .chanting .arm { animation: flourish 320ms ease-in-out 4 alternate }
}

@keyframes flourish { to { rotate: -26deg } }

@media (width < 66rem) {
  .apprentice { grid-area: 2 / 1; grid-template-columns: auto 1fr; align-items: end; gap: 0.3rem }

  .speech {
    order: 1;
    min-height: 3.5rem;
    padding: 0.4rem 0.55rem;
    border-radius: 10px;
    font-size: 0.8rem;
    line-height: 1.25;
  }

  .speech::after {
    inset: auto calc(100% - 1px) 0.9rem auto;
    width: 0.5rem;
    height: 0.7rem;
    clip-path: polygon(100% 0, 100% 100%, 0 70%);
  }

  .chant { font-size: 1.1rem }
  svg { height: 3rem; margin: 0 }
}
