canvas {
  display: block;
  width: 100%;
  height: auto;
  aspect-ratio: 1;
  border-radius: 3px;
  background: url(/grain.svg), radial-gradient(circle at 35% 25%, #fbf5e6, var(--paper) 75%);
  box-shadow: 0 1px 2px rgb(0 0 0 / 0.5), 0 14px 40px rgb(0 0 0 / 0.45);
  touch-action: none;
  user-select: none;
}

canvas.within-reach { cursor: grab }
canvas.pulling { cursor: grabbing }
