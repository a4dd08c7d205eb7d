.maps { display: grid; grid-template-columns: minmax(0, 1fr); gap: 0.4rem; padding: 0.7rem 1.1rem; }

/* The slider lines up with the hours of the chart above it. */
.scrubber { display: grid; grid-template-columns: 7.6rem 1fr; align-items: center; }

.scrubber button {
  margin-right: 0.4rem;
  justify-content: start;
  font-variant-numeric: tabular-nums;
}

.scrubber input { width: 100%; margin: 0; }

.three { display: grid; grid-template-columns: repeat(3, minmax(0, 1fr)); margin-inline: -0.5rem; }
figure { position: relative; margin: 0; padding-inline: 0.5rem; }
figure + figure { border-left: 1px solid var(--border); }
figcaption { position: absolute; font-size: 0.85rem; font-weight: 600; color: var(--foreground); }
figure svg { display: block; width: 100%; height: max(12rem, 100dvh - 49.5rem); max-height: 22rem; }

path {
  fill: var(--level);
  stroke: var(--card);
  stroke-width: 2;
  stroke-linejoin: round;
  transition: fill 0.2s;
}

path.pointed { stroke: var(--foreground); stroke-width: 3; }

@media (max-width: 700px) {
  figcaption { position: static; }
  figure svg { height: auto; }
  figure + figure { border: 0; }
}
