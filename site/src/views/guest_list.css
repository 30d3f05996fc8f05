h3 {
  margin: 0 0 0.375rem;
  color: var(--faint);
  font: italic 1rem var(--font-heading);
}

ul {
  display: grid;
  grid-template-columns: minmax(0, 1fr);
  gap: 0.375rem;
  margin: 0;
  padding: 0;
  list-style: none;
  outline: none;
}

li {
  display: flex;
  align-items: center;
  gap: 0.25rem;
  margin: 0;
  padding: 0.25rem;
  border: 1px solid transparent;
  border-radius: 10px;
  background: var(--panel);
}

.playing {
  border-color: var(--gold);
}

.guest {
  flex: 1;
  grid-template: "cameo name" "cameo stars" / 3rem minmax(0, 1fr);
  gap: 0 0.625rem;
  padding: 0.125rem;
  text-align: start;
}

canvas {
  grid-area: cameo;
  align-self: center;
}

.name {
  align-self: end;
  line-height: 1.25;
  overflow-wrap: anywhere;
  white-space: normal;
}

.buttons {
  display: grid;
}

.buttons button {
  padding-inline: 0.5rem;
  color: var(--faint);
}

/* Beside the table the list scrolls by itself, so that the table stays in sight. */
@media (width >= 56rem) {
  ul {
    max-height: max(23rem, 100dvh - 44.5rem);
    overflow-y: auto;
    scrollbar-color: var(--line) transparent;
    scrollbar-width: thin;
  }
}
