/* A bar's color says whether its choice is right, and its depth says how sure the students were. */
i { display: block; height: 1rem; background: var(--tone); print-color-adjust: exact }
.shade-fairly_sure { opacity: .55 }
.shade-guessing { opacity: .24 }

.shades { --tone: var(--foreground); font-size: .9rem }
.shades p { margin-inline-end: auto }
.shades span { display: flex; align-items: center; gap: .35rem }
.shades i { width: 1rem; border-radius: 3px }

.counts { margin: -.35rem 0 .35rem; font-size: .9rem }
.votes { --tone: var(--wrong); flex-wrap: wrap; row-gap: .2rem; text-wrap-style: auto }
.votes.right { --tone: var(--right) }
.tally { display: flex; flex-basis: 100%; align-items: center; gap: .5rem }
.tally b { order: -1; min-width: 1.5rem; text-align: end }
.bars { display: flex; flex: 1; gap: 1px }
@media (min-width: 48rem) {
  .tally { flex-basis: 40% }
}

details { margin-top: .5rem; font-size: .9rem }

/* With one color to draw in, the levels are solid, striped and hollow. */
@media (forced-colors: active) {
  i { border: 1px solid CanvasText; background: CanvasText; forced-color-adjust: none }
  .shade-fairly_sure { background: repeating-linear-gradient(45deg, CanvasText 0 2px, Canvas 0 4px); opacity: 1 }
  .shade-guessing { background: Canvas; opacity: 1 }
}
