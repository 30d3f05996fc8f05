@import "stet/look";

@palette { color: #e6bd62; gray: cool }

:root {
  --font-heading: "Iowan Old Style", "Palatino Linotype", Palatino, Georgia, "Liberation Serif", serif;
  --radius: 8px;
  --night: #0e1222;
  --panel: #171d33;
  --line: #2b3454;
  --ivory: #f6ecd6;
  --gold: #e6bd62;
  --faint: #a3adcc;
  --leak: #ff9d5c;
  --closed: #93dbb0;

  /* The table is as large as the window has room for, beside the shelf and the report. */
  --table-size: clamp(20rem, min(100dvh - 8.5rem, 100vw - 35rem), 62rem);
}

html,
body {
  background: var(--night);
}

.app {
  --background: #0e1222;
  --popover: #1e2642;
  --card: #171d33;
  --muted: #1e2642;
  --secondary: #283254;
  --accent: #323e66;
  --border: #2b3454;
  --muted-foreground: #a3adcc;

  box-sizing: content-box;
  max-width: calc(var(--table-size) + 32.5rem);
  margin: 0 auto;
  padding: 0 1rem 0.75rem;
  color: var(--ivory);
  background: none;
}

.app > header {
  display: flex;
  flex-wrap: wrap;
  align-items: center;
  gap: 0.5rem 1rem;
  padding: 0.75rem 0;
}

.app > header hgroup {
  flex: 1;
}

/* A tab's focus ring is drawn inside it, so the room between the labels has to be there too. */
[role="tablist"] {
  gap: 0;
}

[role="tab"] {
  padding-inline: 0.625rem;
}

/* The panel takes the focus when a button in it goes away, and a key would then frame it all. */
[role="tabpanel"] {
  outline: none;
}

h1,
h2 {
  font-family: var(--font-heading);
  font-weight: 500;
  letter-spacing: 0;
}

h1 {
  font-size: 1.7rem;
  line-height: 1.15;
}

hgroup p {
  margin: 0;
  color: var(--faint);
}

/* A face's name can be forty letters with no space. */
dialog.confirm {
  overflow-wrap: anywhere;
}

.studio {
  display: grid;
  grid-template: "shelf middle beside" / 12rem var(--table-size) 18rem;
  align-items: start;
  gap: 1.25rem;
}

.middle,
.beside {
  display: grid;
  grid-template-columns: minmax(0, 1fr);
  gap: 0.625rem;
}

.middle {
  grid-area: middle;
}

.beside {
  grid-area: beside;
}

.guest-name {
  display: none;
  margin: 0 0 -0.25rem;
  font: 500 1.15rem / 1.2 var(--font-heading);
  overflow-wrap: anywhere;
}

/* On a narrow screen the table takes the whole width, and the rest goes below it. */
@media (width < 56rem) {
  /* At the bottom, a notice would cover the card's buttons. */
  .toasts {
    --toasts-inset: 0.5rem 1rem auto auto;
  }

  /* The card has the name too, but that's out of sight when a link opens. */
  .guest-name {
    display: block;
  }

  .app {
    max-width: clamp(22rem, 100dvh - 9rem, 40rem);
    padding-inline: 0.625rem;
  }

  .app > header {
    justify-content: space-between;
    gap: 0.125rem 1rem;
    padding-block: 0.375rem;
  }

  .app > header hgroup {
    flex-basis: 100%;
  }

  h1 {
    font-size: 1.4rem;
  }

  .app > header hgroup p {
    font-size: 0.75rem;
  }

  .studio {
    grid-template: "middle" "shelf" "beside" / minmax(0, 1fr);
    gap: 0.375rem;
  }

  .middle {
    gap: 0.375rem;
  }
}
