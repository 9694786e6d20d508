.seats { display: grid; grid-template-columns: repeat(25, minmax(0, 1fr)); gap: 2px }

.seat {
  width: 100%;
  min-width: 0;
  height: auto;
  min-height: 0;
  aspect-ratio: 1;
  padding: 0;
  border-radius: 50%;
  background: var(--look);
}

.seat.grade-provisional, .seat.grade-final {
  background: color-mix(in srgb, var(--good) clamp(20%, var(--points) * 2% - 100%, 100%), var(--card));
}

.seat.grade-final { border-radius: 2px }
.seat:hover { outline: 2px solid var(--foreground) }

.legend { display: grid; grid-template-columns: repeat(3, auto); gap: 0.125rem 0.25rem }
.legend b { color: var(--foreground); font-variant-numeric: tabular-nums }
.legend li:not(.grade-final)::before { border-radius: 50% }

@media (36rem < width <= 62rem) {
  .seats { grid-template-columns: repeat(50, minmax(0, 1fr)) }
}
