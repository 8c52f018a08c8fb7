// How the three levels of confidence, and their points, are shown.
import /share/scoring { Confidence, Points, Stake }
import ./format { signed }
import ./odds

// A level's name, after a meter that has one, two or three bars lit.
pub view Level(level: Confidence) {
  <span class="level">
    <span class="meter" aria-hidden="true">
      for bar in Confidence.all { <i class.lit={Int(bar) <= Int(level)}></i> }
    </span>
    {level.label}
  </span>
}

pub view StakeText(stake: Stake) {
  <span class="stake">
    <span>"{signed(stake.gain)} if right, "</span><span>"{signed(-stake.loss)} if wrong"</span>
  </span>
}

pub view PointsList(points: Points) {
  <ul class="points">
    for level in Confidence.all {
      <li>
        <Level level={level}/>
        <StakeText stake={points.stake(level)}/>
        if odds.best_band(points, level) is some(band) {
          <BandText band={band}/>
        } else {
          <small class="warning">"Another level or a blank always pays as well or better"</small>
        }
      </li>
    }
    if odds.best_band(points, none) is some(band) {
      <li>
        <span class="level">"Blank"</span>
        <span class="stake">"Always 0"</span>
        <BandText band={band}/>
      </li>
    }
  </ul>
}

view BandText(band: odds.Band) {
  <small class="muted">"Pays best when {band.low}–{band.high}% sure"</small>
}
