.report {
  display: grid;
  gap: 0.75rem;
  padding: 1rem;
  border-radius: 12px;
  background: var(--panel);
}

h2 {
  font-size: 1.6rem;
  overflow-wrap: anywhere;
}

hgroup p {
  font-family: var(--font-heading);
  font-size: 1rem;
  font-style: italic;
}

.likeness p {
  display: flex;
  align-items: center;
  gap: 0.5rem;
  height: 2.6rem;
  color: var(--faint);
}

.likeness strong {
  color: var(--ivory);
  font: 500 2.4rem / 1.1 var(--font-heading);
}

.likeness ol {
  display: flex;
  gap: 1rem;
  margin: 0.25rem 0 0;
  padding: 0;
  list-style: none;
}

.likeness li {
  display: flex;
  align-items: center;
  gap: 0.25rem;
  margin: 0;
  color: var(--faint);
}

.likeness .earned {
  color: var(--gold);
}

.earned :global(svg) {
  fill: currentColor;
}

/* It keeps room for two lines, so that the buttons below stay still during a drag. */
.verdict {
  display: flex;
  align-items: center;
  min-height: 2lh;
  margin: 0;
  padding-left: 0.75rem;
  border-left: 3px solid;
  color: var(--leak);
}

.verdict.closed {
  color: var(--closed);
}

/* These keep room for two lines as well, so that the buttons stay still from round to round. */
.remarks {
  min-height: 2lh;
  margin-top: 0.25rem;
  color: var(--gold);
  font-size: 0.8125rem;
  line-height: 1.25;
}

.remarks p {
  margin: 0;
}

.actions {
  display: flex;
  flex-wrap: wrap;
  gap: 0.5rem;
}

/* These two stay side by side when the row wraps. */
.hints {
  display: flex;
  flex-basis: 100%;
  gap: 0.5rem;
}

.hints > button,
.actions > :global(button) {
  flex: 1 1 auto;
}

.actions > button.whole {
  flex-basis: 100%;
}

.advice {
  color: var(--faint);
}

/* On a phone, either way up, the hints' buttons have to fit on the screen along with the table. */
@media (width < 56rem), (height < 32rem) {
  .report {
    gap: 0.375rem;
    padding-block: 0.5rem;
  }
}

/* Here the verdict and its buttons come first. */
@media (width < 56rem) {
  .report {
    padding-inline: 0.75rem;
  }

  .report hgroup,
  .advice {
    order: 1;
  }

  .likeness {
    display: flex;
    align-items: center;
    justify-content: space-between;
    gap: 0.5rem;
  }

  .likeness p {
    height: 1.8rem;
    margin: 0;
    font-size: 0.85rem;
  }

  .likeness strong {
    font-size: 1.6rem;
  }

  .likeness ol {
    gap: 0.5rem;
    margin: 0;
    font-size: 0.875rem;
  }

  /* The verdict and the remarks share their room. */
  .standing {
    font-size: 0.8125rem;
    line-height: 1.25;
  }

  .standing:has(.remarks) {
    min-height: calc(3lh + 0.125rem);
  }

  .verdict,
  .remarks {
    min-height: 1lh;
  }

  .remarks {
    margin-top: 0.125rem;
  }

  /* It shares a row with Push together if that fits, which keeps the hints on the screen. */
  .actions:has(.hints) > button.whole {
    flex-basis: auto;
  }

  .actions:has(.hints) > button {
    padding-inline: 0.5rem;
    font-size: 0.875rem;
  }
}

/* Here a remark takes two lines. */
@media (width < 22.5rem) {
  .standing:has(.remarks) {
    min-height: calc(4lh + 0.125rem);
  }
}
