.chart { --plot-height: 11rem; display: grid; gap: 1rem; margin: 0; container-type: inline-size }
.plot { display: grid; grid-template-columns: auto repeat(3, minmax(0, 1fr)); margin-top: 1.25rem }

.axis {
  display: flex;
  flex-direction: column;
  justify-content: space-between;
  height: var(--plot-height);
  padding-inline-end: .4rem;
  color: var(--muted-foreground);
  font-size: .75rem;
  line-height: 0;
  text-align: end;
}

.column { display: grid; align-content: start; justify-items: center; gap: .2rem; text-align: center }

.track {
  position: relative;
  width: 100%;
  height: var(--plot-height);
  margin-bottom: .4rem;
  border-block: 1px solid var(--border);
  background: linear-gradient(var(--border), var(--border)) center / 100% 1px no-repeat;
  print-color-adjust: exact;
}

.band { border: 1px dashed var(--right); background: color-mix(in srgb, var(--right) 12%, transparent) }
.track .band { position: absolute; inset-inline: 10% }

.bar { position: absolute; inset: auto 30% 0; min-height: 2px; border-radius: 5px 5px 0 0; background: var(--primary) }
.bar b {
  position: absolute;
  bottom: calc(100% + 3px);
  left: 50%;
  padding-inline: .25rem;
  border-radius: 4px;
  background: var(--card);
  line-height: 1.2;
  translate: -50%;
}
.count { color: var(--muted-foreground) }

.legend { display: flex; align-items: center; gap: .5rem; color: var(--muted-foreground); font-size: .85rem }
.legend .band { flex: none; width: 1.4rem; height: .9rem }

@container (max-width: 26rem) {
  .column { font-size: .9rem }
  .column :global(.meter) { display: none }
  .count, .badge { font-size: .8rem }
}

@media (forced-colors: active) {
  .track {
    --border: CanvasText;
    --right: CanvasText;
    --primary: Highlight;
    --card: Canvas;
    color: CanvasText;
    forced-color-adjust: none;
  }
}
