.tools {
  display: flex;
  gap: 0.125rem;
  container-type: inline-size;
}

.spacer {
  flex: 1;
}

@container (width < 39rem) {
  .label {
    display: none;
  }
}
