.stage {
  position: relative;
  aspect-ratio: 1;
  border-radius: 12px;
  box-shadow: 0 0 0 1px var(--line), 0 12px 40px rgb(0 0 0 / 0.45);
  touch-action: none;
  user-select: none;
}

canvas {
  position: absolute;
  inset: 0;
  width: 100%;
  height: 100%;
  border-radius: inherit;
}

.over-object {
  cursor: grab;
}

.grabbing {
  cursor: grabbing;
}
