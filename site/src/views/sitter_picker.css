.sitters {
  display: grid;
  grid-template-columns: repeat(4, 1fr);
  align-content: start;
  gap: 0.5rem;
  padding-top: 0.375rem;
}

button {
  display: grid;
  grid-template-columns: minmax(0, 1fr);
  justify-items: center;
  gap: 0.125rem;
  min-width: 0;
  height: auto;
  padding: 0;
  background: none;
}

canvas {
  width: 100%;
  max-width: 5rem;
  aspect-ratio: 1;
  border-radius: 50%;
  background: #2b3454;
  opacity: 0.6;
}

.caught canvas {
  background: #843d43;
  opacity: 1;
}

button:hover canvas {
  opacity: 1;
}

[aria-pressed="true"] canvas {
  box-shadow: 0 0 0 2px var(--gold);
  opacity: 1;
}

span {
  color: var(--gold);
  font-size: 0.85rem;
}

i {
  color: #3c476e;
  font-style: normal;
}
