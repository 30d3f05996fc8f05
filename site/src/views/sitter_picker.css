.sitters {
  display: grid;
  grid-template-columns: repeat(4, 1fr);
  align-content: start;
  gap: 0.5rem;
  padding-top: 0.375rem;
}

.sitter {
  grid-template-columns: minmax(0, 1fr);
  justify-items: center;
  gap: 0.125rem;
  padding: 0;
}

canvas {
  max-width: 5rem;
}

[aria-pressed="true"] canvas {
  box-shadow: 0 0 0 2px var(--gold);
}
