@import "stet/look";

@palette { color: #7f8cf0 }

:root {
  --radius: 12px;
  --font-heading: "Iowan Old Style", Palatino, Georgia, serif;
  --amber: #ffb347;
  --teal: #3fe0c8;
}

.derby {
  --window-width: min(100vw - 26rem, (100dvh - 4rem) * 720 / 730);
  display: grid;
  grid-template-columns: var(--window-width) 21rem;
  gap: 1rem 2rem;
  place-content: center;
  min-height: 100dvh;
  background: radial-gradient(120% 90% at 35% 35%, #1d1e42, #090a18);
}

.frame {
  grid-column: 1;
  grid-row: 1;
  padding: 10px 10px 0;
  border-radius: 22px 22px 6px 6px;
  background: linear-gradient(#3a3048, #1d1729);
  box-shadow: 0 0 0 1px #ffffff14, 0 24px 70px #000a, 0 0 120px #6a6ae022;
}

canvas {
  display: block;
  width: 100%;
  aspect-ratio: 720 / 730;
  border-radius: 13px 13px 0 0;
}
