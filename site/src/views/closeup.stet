// As she slows down by a crossing, this shows her feet on it, since she or a finger may be in the
// way on the map.
import ../land
import ../survey { Survey }
import ./marks { arc_of }

const radius = 1.2
const top_speed = 4.0

pub view Closeup(survey: Survey) {
  live feet = survey.runner.position()
  live crossing = survey.crossings().first_where(point => point.distance_to(@feet) < radius)

  if @crossing is some(point) and survey.runner.speed() < top_speed {
    <svg
      class="closeup"
      class.east={point.x < F64(land.width) / 2.0}
      viewBox="{point.x - radius} {point.y - radius} {radius * 2.0} {radius * 2.0}"
      aria-hidden="true"
    >
      for index, ring in survey.rings() key index {
        arcs = survey.grooves.all.filter(groove => groove.ring == ring).map(arc_of)
        <path class="measure-{index}" d={arcs.join(" ")}/>
      }
      <circle class="feet" cx={@feet.x} cy={@feet.y} r="0.2"/>
      <circle class="tip" cx={@feet.x} cy={@feet.y} r="0.04"/>
    </svg>
  }
}
