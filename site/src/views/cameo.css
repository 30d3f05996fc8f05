button {
  display: grid;
  min-width: 0;
  height: auto;
  background: none;
}

button :global(canvas) {
  width: 100%;
  aspect-ratio: 1;
  border-radius: 50%;
  background: #2b3454;
  opacity: 0.6;
}

.caught :global(canvas) {
  background: #843d43;
}

:is(.caught, [aria-pressed="true"], button:hover) :global(canvas) {
  opacity: 1;
}

.stars {
  align-self: start;
  color: var(--gold);
  font-size: 0.85rem;
}

i {
  color: #3c476e;
  font-style: normal;
}
