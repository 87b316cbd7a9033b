@import "stet/look";

@palette { color: #7f8cf0 }

:root {
  --radius: 12px;
  --font-heading: "Iowan Old Style", Palatino, Georgia, serif;
  --amber: #ffb347;
  --teal: #3fe0c8;
  --faint: #b4b8d8;
  color-scheme: dark;
}

/* The look's grays are replaced by the blues of the evening outside. */
.dark {
  --background: #12132b;
  --card: #191a38;
  --popover: #191a38;
  --muted: #23244a;
  --secondary: #2c2e5a;
  --accent: #2c2e5a;
  --border: #30325e;
}

.derby {
  --window-width: min(100vw - 26rem, (100dvh - 4rem) * 720 / 730);
  display: grid;
  grid-template-columns: var(--window-width) 21rem;
  grid-template-rows: auto auto auto 1fr auto auto auto;
  gap: 0.75rem 2rem;
  place-content: center;
  min-height: 100dvh;
  padding-block: max(1rem, (100dvh - var(--window-width) * 730 / 720) / 2);
  background: radial-gradient(120% 90% at 35% 35%, #1d1e42, #090a18);
}

.frame {
  grid-column: 1;
  grid-row: 1 / -1;
  align-self: start;
  padding: 10px 10px 0;
  border-radius: 22px 22px 6px 6px;
  background: linear-gradient(#3a3048, #1d1729);
  box-shadow: 0 0 0 1px #ffffff14, 0 24px 70px #000a, 0 0 120px #6a6ae022;
}

/* The frame wears the glass's focus ring, just inside its edge, so that the ring has its shape. */
.frame:has(canvas:focus-visible) {
  outline: 3px solid var(--ring);
  outline-offset: -3px;
}

canvas {
  display: block;
  width: 100%;
  aspect-ratio: 720 / 730;
  border-radius: 13px 13px 0 0;
  outline: none;
  touch-action: pan-y;
}

canvas.aiming {
  cursor: crosshair;
}

/* The grids' gaps do the spacing. */
:where(.derby :is(h1, h2, p):not(dialog *)) {
  margin: 0;
}

h1 {
  font-size: 1.9rem;
  font-style: italic;
  font-weight: 500;
}

.amber {
  --dye: var(--amber);
}

.teal {
  --dye: var(--teal);
}

.nobody {
  --dye: #b9c2f5;
}

/* This keeps one height in every phase, so that nothing below it jumps. */
.turn {
  display: grid;
  align-content: start;
  gap: 0.5rem;
  min-height: 10.2rem;
  padding: 0.9rem 1rem;
  border: 1px solid color-mix(in srgb, var(--dye) 45%, transparent);
  border-radius: var(--radius);
  background: color-mix(in srgb, var(--dye) 7%, transparent);
  transition: border-color 0.3s, background 0.3s;

  header {
    display: flex;
    align-items: baseline;
    justify-content: space-between;
    gap: 0.5rem;
  }

  h2 {
    color: var(--dye);
    font-size: 1.3rem;
  }

  input {
    width: 100%;
    --ring: var(--dye);
  }
}

.heat,
.advice {
  color: var(--faint);
  font-size: 0.88rem;
}

.heat {
  white-space: nowrap;
}

.summary b {
  color: var(--dye);
}

.link-to-send {
  display: grid;
  grid-template-columns: minmax(0, 1fr) auto;
  gap: 0.5rem;

  p {
    grid-column: 1 / -1;
    margin: 0;
  }

  input {
    text-overflow: ellipsis;
  }
}

/* Its size comes from the grid, so older remarks slide out of the top. */
.commentary {
  display: flex;
  flex-direction: column;
  justify-content: end;
  gap: 0.25rem;
  min-height: 4.6rem;
  overflow: hidden;
  contain: size;
  padding-inline: 0.2rem;
  font-size: 0.88rem;

  .advice {
    flex: 1;
  }

  p:not(.advice) {
    padding: 0.1rem 0 0.1rem 0.6rem;
    border-left: 2px solid var(--dye);
    color: var(--faint);
    animation: appear 0.35s;

    &:last-child {
      margin-bottom: auto;
      color: var(--foreground);
    }
  }
}

@keyframes appear {
  from {
    opacity: 0;
  }
}

/* The names go above the choices, so that both fit on one line. */
.choices {
  display: grid;
  grid-template-columns: minmax(0, 1fr) 4.5rem;
  align-items: end;
  gap: 0.6rem;

  label {
    gap: 0.15rem;
    color: var(--faint);
    font-weight: normal;
  }

  span {
    font-size: 0.8rem;
    line-height: 1.1;
  }

  /* A derby's length is still there to be read once it can't be changed. */
  select:disabled {
    opacity: 0.75;
  }

  p {
    padding-bottom: 0.35rem;
    color: var(--dye);
  }
}

.tools {
  display: flex;
  justify-content: space-between;
}

/* Notices go at the top, where they cover neither the link to send nor any button. */
.toasts {
  --toasts-inset: 1rem 1rem auto auto;
}

dialog.help {
  width: min(36rem, 100vw - 1.5rem);
  max-width: none;
}

/* A dialog's heading takes the focus only so that reading starts at the top. */
dialog h2 {
  outline: none;
}

.rule {
  display: grid;
  grid-template-columns: 4rem 1fr;
  max-width: none;

  b {
    color: var(--amber);
  }
}

dialog.result {
  h2 {
    color: var(--dye);
    font-size: 1.8rem;
  }

  td {
    color: var(--dye, inherit);
    white-space: normal;
  }

  :is(th, td) {
    min-width: 0;
    padding-inline: 0.4rem;
  }

  /* A rule and some room keep a heat's number from reading as part of Amber's sum. */
  :is(th, td):first-child {
    width: 3.2rem;
    border-right: 1px solid var(--border);
    color: var(--faint);
  }

  :is(th, td):nth-child(2) {
    padding-left: 0.9rem;
  }
}

/* On an upright screen the window goes between the scores and the controls. */
@media (max-width: 44rem), (max-aspect-ratio: 1) {
  .derby {
    --window-width: min(100vw - 1rem, max(22rem, 100dvh - 21rem));
    grid-template: none / var(--window-width);
    align-content: start;
    gap: 0.6rem;
    padding-block: 0.6rem 1rem;
  }

  .frame {
    grid-row: auto;
    padding: 5px 5px 0;
    border-radius: 17px 17px 5px 5px;
  }

  h1 {
    font-size: 1.4rem;
    text-align: center;
  }

  .turn {
    gap: 0.25rem;
    min-height: 9.2rem;
    padding-block: 0.6rem;
  }
}
