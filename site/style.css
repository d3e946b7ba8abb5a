@import "stet/look";

@palette { color: #efc04f; gray: cool }

:root {
  --background: light-dark(white, #171d29);
  --font-heading: "Iowan Old Style", "Palatino Linotype", Palatino, Georgia, "Liberation Serif", serif;
  --font-sans: "Trebuchet MS", "Liberation Sans", system-ui, sans-serif;
  --slate: #232c3d;
  --wheat: #f0c555;
  --paper: #f7eed6;
  --ink: #3d2708;
  --rain: #a9cdf2;
}

.gold { --ribbon: #f5cf62; }
.silver { --ribbon: #cfd8e3; }
.bronze { --ribbon: #e0a070; }

.game {
  display: grid;
  grid-template:
    "header header" auto
    "stage tickets" minmax(24rem, 1fr)
    "desk tools" max-content
    / minmax(0, 1fr) 20rem;
  gap: 12px 16px;
  box-sizing: border-box;
  max-width: 100rem;
  height: 100dvh;
  margin: 0 auto;
  padding: 12px 16px 16px;
}

.game > header {
  grid-area: header;
  display: flex;
  align-items: center;
  gap: 8px;
}

.game > header hgroup {
  display: flex;
  flex: 1;
  flex-flow: row wrap;
  align-items: baseline;
  gap: 0 18px;
}

dialog {
  background: var(--slate);
}

/* The keys are listed closely, so that the rules fit a phone. */
dialog dl > div { padding-block: 2px; }

.game > header button,
dialog button:not(.primary),
.smudge[aria-pressed="false"] {
  background: #323e56;

  &:hover { background: #3f4e6b; }
}

h1 {
  color: var(--wheat);
  font-size: 1.8rem;
  font-style: italic;
}

@media (width < 760px) {
  .game {
    grid-template:
      "header" auto
      "tickets" auto
      "stage" minmax(22rem, 1fr)
      "desk" auto
      "tools" auto
      / minmax(0, 1fr);
    gap: 6px;
    height: auto;
    min-height: 100dvh;
    padding: 6px;
  }

  .game > header hgroup { flex-direction: column; }
  h1 { font-size: 1.15rem; }
}
