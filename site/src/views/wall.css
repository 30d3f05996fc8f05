.wall {
  display: grid;
  grid-template-columns: repeat(auto-fill, minmax(15rem, 1fr));
  gap: 2rem 1.75rem;
  margin: 1rem 0;
  padding: 0;
  list-style: none;
  outline: none;
}

li {
  display: grid;
  grid-template-columns: minmax(0, 1fr);
  align-content: start;
  gap: 0.5rem;
  margin: 0;
  text-align: center;
}

canvas {
  box-sizing: border-box;
  width: 100%;
  aspect-ratio: 1;
  padding: 6px;
  border: 3px solid #b8934a;
  border-radius: 4px;
  background: #2a1c2b;
  box-shadow: 0 10px 28px rgb(0 0 0 / 0.5);
}

h2 {
  margin: 0.25rem 0 0;
  font-size: 1.3rem;
  overflow-wrap: anywhere;
}

.buttons {
  display: flex;
  justify-content: center;
  gap: 0.25rem;
}

.bare {
  display: grid;
  justify-items: center;
  gap: 0.75rem;
  padding: 6rem 1rem;
  border: 1px dashed var(--line);
  border-radius: 12px;
  text-align: center;
}

.bare p {
  color: var(--faint);
}
