// A bar for each level of confidence, as high as the share of its answers that were right.
import /share/scoring { Points, Tally }
import ./confidence { Level }
import ./odds

// With `points`, each bar also has the band in which its level pays best, unless they're out of
// order.
pub view ConfidenceChart(title: Str, tallies: List<Tally>, points: Points? = none) {
  live judged_by = if points is some(given) and not odds.is_out_of_order(given) {
    points
  } else {
    none
  }

  <figure class="card chart">
    <figcaption><h2>{title}</h2></figcaption>
    <div class="plot">
      <div class="axis" aria-hidden="true">
        <span>"100%"</span><span>"50%"</span><span>"0%"</span>
      </div>
      for tally in tallies { <Column tally={tally} points={@judged_by}/> }
    </div>
    if @judged_by is not none {
      <p class="legend">
        <i class="band"></i>
        "A bar that ends in its box shows confidence that was well judged for this quiz's points."
      </p>
    }
  </figure>
}

view Column(tally: Tally, points: Points?) {
  live band = if points is some(given) { odds.best_band(given, tally.confidence) } else { none }
  live percent = tally.percent_right()

  <div class="column">
    <div class="track">
      if @band is some(range) {
        <div class="band" style.bottom="{range.low}%" style.top="{100 - range.high}%"></div>
      }
      if @percent is some(percent) {
        <div class="bar" style.height="{percent}%"><b>"{percent}%"</b></div>
      }
    </div>
    <Level level={tally.confidence}/>
    <small class="count">
      if @percent is none { "Not used" } else { "{tally.right} of {tally.total()} right" }
    </small>
    if points is some(given) and odds.verdict(given, tally) is some(verdict) {
      match verdict {
        :too_sure => <span class="badge danger">"Too sure"</span>
        :well_judged => <span class="badge success">"Well judged"</span>
        :too_modest => <span class="badge primary">"Too modest"</span>
      }
    }
  </div>
}
