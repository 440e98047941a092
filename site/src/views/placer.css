.placer {
  position: absolute;
  inset: 0 0 auto;
  width: 100%;
  aspect-ratio: 1;
  border-radius: 24px;
  background: none;
}
