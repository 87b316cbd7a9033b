.scores {
  display: grid;
  grid-template-columns: 1fr 1fr;
  gap: 0.6rem;
}

.player {
  padding: 0.6rem 0.9rem;
  border-radius: var(--radius);
  background: #ffffff0a;
  transition: box-shadow 0.3s;
}

.player.active {
  box-shadow: inset 0 -3px var(--dye);
}

.player h2 {
  color: var(--dye);
  font: 600 0.95rem var(--font-sans);
}

/* This is a little drop, in the player's color. */
.player h2::before {
  content: "";
  display: inline-block;
  width: 0.65em;
  height: 0.65em;
  margin-right: 0.5em;
  border-radius: 0 50% 50%;
  background: var(--dye);
  rotate: 45deg;
}

.points {
  font: 500 2.6rem / 1.1 var(--font-heading);
  font-variant-numeric: lining-nums tabular-nums;
}

.dropper,
.ledger {
  color: var(--faint);
  font-size: 0.8rem;
  font-variant-numeric: tabular-nums;
}

.bar {
  display: flex;
  gap: 2px;
  height: 6px;
  margin-block: 0.35rem;
}

.bar span {
  border-radius: 3px;
  background: var(--part);
}

.ledger ul {
  display: flex;
  justify-content: space-between;
  margin: 0;
  padding: 0;
  list-style: none;
}

.ledger li {
  margin: 0;
}

.ledger b {
  color: var(--part, var(--foreground));
}

.in-drops {
  --part: #93a7ff;
}

.in-trails {
  --part: #e0d4ff;
}

.on-sill {
  --part: #f58fb4;
}

@media (max-width: 44rem), (max-aspect-ratio: 1) {
  .player {
    display: grid;
    grid-template-columns: 1fr auto;
    align-items: center;
    padding: 0.35rem 0.7rem;
  }

  .points {
    font-size: 1.7rem;
  }

  .dropper {
    grid-column: 1 / -1;
  }
}
