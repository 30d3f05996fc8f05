h3 {
  margin: 0 0 0.375rem;
  color: var(--faint);
  font: italic 1rem var(--font-heading);
}

ul {
  display: grid;
  grid-template-columns: minmax(0, 1fr);
  gap: 0.375rem;
  margin: 0;
  padding: 0;
  list-style: none;
  outline: none;
}

li {
  display: flex;
  align-items: center;
  gap: 0.25rem;
  margin: 0;
  padding: 0.25rem;
  border: 1px solid transparent;
  border-radius: 10px;
  background: var(--panel);
}

.playing {
  border-color: var(--gold);
}

.guest {
  display: grid;
  flex: 1;
  grid-template: "cameo name" "cameo stars" / 3rem minmax(0, 1fr);
  gap: 0 0.625rem;
  min-width: 0;
  height: auto;
  padding: 0.125rem;
  background: none;
  text-align: start;
}

canvas {
  grid-area: cameo;
  align-self: center;
  width: 100%;
  aspect-ratio: 1;
  border-radius: 50%;
  background: #2b3454;
  opacity: 0.6;
}

.caught canvas {
  background: #843d43;
}

.caught canvas,
.playing canvas,
.guest:hover canvas {
  opacity: 1;
}

.name {
  align-self: end;
  line-height: 1.25;
  overflow-wrap: anywhere;
  white-space: normal;
}

.stars {
  align-self: start;
  color: var(--gold);
  font-size: 0.85rem;
}

i {
  color: #3c476e;
  font-style: normal;
}

.buttons {
  display: grid;
}

.buttons button {
  padding-inline: 0.5rem;
  color: var(--faint);
}

/* Beside the table the list scrolls by itself, so that the table stays in sight. */
@media (width >= 56rem) {
  ul {
    max-height: max(23rem, 100dvh - 44.5rem);
    overflow-y: auto;
    scrollbar-color: var(--line) transparent;
    scrollbar-width: thin;
  }
}
