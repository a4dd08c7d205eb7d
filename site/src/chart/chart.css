.chart {
  --row: 27px;
  display: grid;
  grid-template-columns: 7.6rem minmax(0, 1fr);
  font-size: 0.78rem;
  user-select: none;
}

.axis { grid-column: 2; position: relative; height: 2.4rem; color: var(--muted-foreground); }
.axis > * { position: absolute; white-space: nowrap; }

.day {
  top: 0;
  padding-left: 0.4rem;
  border-left: 1px solid var(--input);
  color: var(--foreground);
}

.tick { bottom: 0.15rem; translate: -50%; font-variant-numeric: tabular-nums; }

.tick.now {
  padding: 0 0.4rem;
  border-radius: 4px;
  background: var(--foreground);
  color: var(--card);
  font-weight: 600;
}

.names div { height: var(--row); line-height: var(--row); white-space: nowrap; }

.plot { position: relative; touch-action: pan-y pinch-zoom; }

.gridline {
  position: absolute;
  inset-block: 0;
  border-left: 1px solid var(--border);
  opacity: 0.6;
}

.gridline.midnight { border-color: var(--input); }

.map-hour {
  position: absolute;
  inset-block: 0;
  background: color-mix(in srgb, var(--primary) 13%, transparent);
}

.past {
  position: absolute;
  inset: 0 auto 0 0;
  border-right: 2px solid var(--foreground);
  background: repeating-linear-gradient(135deg, var(--veil) 0 4px, color-mix(in srgb, var(--muted-foreground) 22%, var(--veil)) 4px 5px);
  pointer-events: none;
}

.lane {
  position: relative;
  height: var(--row);
  margin: 0;
  padding: 0;
  list-style: none;
  border-top: 1px solid var(--border);
}

.bar {
  position: absolute;
  inset-block: 1px;
  display: grid;
  grid-template: 4px 1fr / minmax(0, 1fr);
  gap: 1px;
  margin: 0;
  container-type: inline-size;
}

.was { background: var(--level); }
.was[data-level="clear"] { background: none; }

.is {
  margin-right: 1px;
  border-radius: 3px;
  overflow: hidden;
  background: var(--level);
  color: var(--on-level);
  font-size: 0.7rem;
  font-weight: 700;
  line-height: 19px;
  text-align: center;
  white-space: nowrap;
}

.bar[data-trend="same"] .is {
  background: var(--level-soft);
  color: var(--foreground);
  font-weight: 400;
}

.bar[data-trend="reworded"] .is { background: var(--level-soft); color: var(--foreground); }
.bar[data-trend="lifted"] .is { background: var(--lifted); color: var(--on-lifted); }

/* With nothing to compare, no bar needs to stand out from the rest. */
.chart[data-step="sent"] .bar .is {
  background: var(--level);
  color: var(--on-level);
  font-weight: 700;
}

.span { position: absolute; height: calc(var(--row) + 1px); pointer-events: none; }
.ring { border: 2px solid var(--foreground); border-radius: 4px; }
.kept { border: 1px dashed var(--foreground); border-radius: 4px; }

.kept::after {
  content: "Kept";
  position: absolute;
  bottom: 5px;
  right: 5px;
  padding-inline: 0.3rem;
  border-radius: 3px;
  background: var(--foreground);
  color: var(--card);
  font-size: 0.62rem;
  font-weight: 700;
  line-height: 1.3;
}

.grips::before, .grips::after {
  content: "";
  position: absolute;
  top: 5px;
  bottom: 5px;
  width: 6px;
  border: 1px solid var(--card);
  border-radius: 3px;
  background: var(--foreground);
}

.grips::before { left: -4px; }
.grips::after { right: -4px; }

[data-pointer="draw"] { cursor: crosshair; }
[data-pointer="move"] { cursor: grab; }
[data-pointer="pull"] { cursor: ew-resize; }
.chart[data-step="review"] .bar:not([data-trend="same"]) { cursor: pointer; }

/* A short bar has room only for its sign. */
@container (width < 56px) {
  .word { display: none; }
}

@media (max-width: 700px) {
  .chart { --row: 24px; grid-template-columns: 4.4rem minmax(0, 1fr); font-size: 0.7rem; }
  .names div { overflow: hidden; text-overflow: ellipsis; }
  .is { line-height: 16px; }
  .tick.spare { display: none; }
  .day { max-width: 2.3rem; overflow: hidden; word-spacing: 1rem; }
}
