.help {
  display: grid;
  gap: 1rem;
}

h2 {
  font-size: 1.6rem;
  outline: none;
}

ol {
  display: grid;
  gap: 0.625rem;
  margin: 0;
  padding-left: 1.25rem;
}

strong {
  color: var(--gold);
}

.help > button {
  justify-self: end;
}
