.shelf {
  grid-area: shelf;
}

.shelf p {
  margin: 0 0 0.5rem;
  color: var(--faint);
}

.shelf .tip {
  margin: 0.75rem 0 0;
}

.objects {
  display: grid;
  grid-template-columns: repeat(2, 1fr);
  gap: 0.375rem;
}

.objects button {
  display: grid;
  grid-template-columns: minmax(0, 1fr);
  justify-items: center;
  gap: 0;
  min-width: 0;
  height: auto;
  padding: 0.375rem 0.375rem 0.25rem;
  border: 1px solid var(--line);
  border-radius: 10px;
  color: var(--faint);
  background: #1e2642;
  font-size: 0.8rem;
  cursor: grab;
  touch-action: none;
  user-select: none;
}

.objects button:hover {
  background: #283254;
}

.objects button.on-table {
  border-style: dashed;
  background: none;
  cursor: pointer;
}

.objects button.on-table canvas {
  opacity: 0.22;
}

.objects button[aria-pressed="true"] {
  border: 1px solid var(--ivory);
  color: var(--ivory);
}

.objects button.hinted {
  border-color: var(--gold);
  box-shadow: 0 0 0 1px var(--gold);
  color: var(--gold);
}

canvas {
  width: 100%;
  aspect-ratio: 1;
}

.crowded {
  grid-template-columns: repeat(3, 1fr);
}

.crowded span {
  display: none;
}

.restock {
  width: 100%;
  margin-top: 0.5rem;
}

/* A laptop's window is too short for five rows at full size. */
@media (width >= 56rem) and (height < 47rem) {
  .objects:not(.crowded) canvas {
    width: 3.5rem;
  }
}

@media (width < 56rem) {
  .objects {
    justify-content: center;
    gap: 0.25rem;
  }

  .objects:not(.crowded) {
    grid-auto-columns: minmax(0, 4rem);
    grid-auto-flow: column;
    grid-template-columns: none;
  }

  .crowded {
    grid-template-columns: repeat(7, 1fr);
  }

  .objects button {
    padding: 0.1875rem;
  }

  .shelf p,
  .objects span {
    display: none;
  }
}
