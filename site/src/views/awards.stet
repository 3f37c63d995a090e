import ../progress { Score }
import ../village { Village }

// Three scarabs for a true survey, and a sun for making it before sunset.
pub view Awards(score: Score?, village: Village, ...span) {
  live earned = score?.scarabs else 0
  live has_sun = score is some(made) and made.earns_sun(village)
  live label = "{@earned} of 3 scarabs" + (if @has_sun { ", and the sun" } else { "" })

  <span class="scarabs" role="img" aria-label={@label} ...>
    for scarab in 1..=3 {
      <svg class.earned={scarab <= @earned} viewBox="-12 -12 24 24">
        for side in [-1, 1] {
          <g transform="scale({side} 1)">
            <path class="legs" d="M 4,-4 L 8,-7 L 5,-11 M 5,0 L 10,0 L 11,3 M 5,5 L 9,7 L 7,11"/>
            <path d="M 0,-9 Q 3,-9 3,-6.5 H 0 Z M 0,-6 Q 6,-6.5 6,-1.5 H 0 Z M 0.4,-0.8 H 6 Q 7,9 0.4,10 Z"/>
          </g>
        }
      </svg>
    }
    <svg class.shining={@has_sun} viewBox="-12 -12 24 24">
      <circle r="6"/>
      <circle class="rays" r="9.5" pathLength="36"/>
    </svg>
  </span>
}
