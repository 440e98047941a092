.poster {
  position: relative;
  width: min(100%, 30dvh);
  margin: 0 auto;
  padding: 1rem 1rem 0.75rem;
  border-radius: 3px;
  background: radial-gradient(circle at 40% 35%, #fbefd0, #e9d09c);
  box-shadow: 0 10px 28px rgb(0 0 0 / 0.45);
  color: #4a2a0e;
  font-family: var(--font-heading);
  text-align: center;
  rotate: -1.5deg;
}

/* The tack that holds it up. */
.poster::before {
  content: "";
  position: absolute;
  inset: -5px auto auto calc(50% - 7px);
  width: 14px;
  height: 14px;
  border-radius: 50%;
  background: radial-gradient(circle at 35% 30%, #ff9a7a, #b5381c);
  box-shadow: 0 2px 3px rgb(0 0 0 / 0.4);
}

h3 {
  color: inherit;
  font-size: 1.6rem;
  font-weight: 800;
  letter-spacing: 0.14em;
  line-height: 1.1;
  text-transform: uppercase;
}

canvas {
  display: block;
  width: 100%;
  height: auto;
  margin-block: 0.4rem;
  outline: 1px solid #c9ad78;
}

figcaption { color: inherit; font-size: 1.05rem; font-weight: 700 }

@media (width < 66rem) {
  .poster { grid-area: 1 / 2 / span 2; width: 6.25rem; padding: 0.5rem 0.3rem 0.2rem }
  .poster::before { scale: 0.65 }
  h3 { font-size: 0.75rem }
  canvas { margin-block: 0.15rem }
  figcaption { font-size: 0.68rem; line-height: 1.15 }
}
