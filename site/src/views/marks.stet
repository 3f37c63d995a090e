// What the survey puts on the mud: the rope, its grooves and the boundaries found so far.
import ../grooves { Groove }
import ../land
import ../ring { Ring }
import ../rope { Rope }
import ../survey { Survey }
import ../vector { Vector }
import ./drawing { pair, stand_at }

// A groove has a distance's color only if it's the right length from the right post.
pub view Grooves(survey: Survey) {
  live rings = survey.rings()

  for i, groove in survey.grooves.all key i {
    arc = arc_of(groove)
    <path class="furrow" d={arc}/>
    if @rings.find(groove.ring) is some(index) { <path class="groove measure-{index}" d={arc}/> }
  }
  for i, crossing in survey.crossings() key i {
    <g class="crossing" transform={stand_at(crossing)}><circle r="14"/></g>
  }
}

// It's drawn in thirds, since one SVG arc can't make a whole circle, and is inexact for half of
// one.
pub fn arc_of(groove: Groove) -> Text {
  radius = groove.ring.radius
  stops = [0.0, 1.0, 2.0, 3.0].map(thirds => groove.start + groove.sweep * thirds / 3.0)
  "M " + stops.map(angle => pair(groove.ring.point_at(angle))).join(" A {radius} {radius} 0 0 1 ")
}

pub view Reach(ring: Ring) {
  <clipPath id="land"><rect width={land.width} height={land.height}/></clipPath>
  <circle
    class="reach"
    clip-path="url(#land)"
    cx={ring.center.x}
    cy={ring.center.y}
    r={ring.radius}
  />
}

// A boundary shows once there's a post at both its ends.
pub view Boundaries(survey: Survey) { <path class="boundaries" d={boundaries_of(survey)}/> }

fn boundaries_of(survey: Survey) -> Text {
  var path = ""
  for field in survey.estate.fields {
    for i, corner in field.corners {
      from = survey.posts.spots.get(corner) else continue
      to = survey.posts.spots.get(field.corners[(i + 1) % field.corners.size]) else continue
      path.add("M {pair(from.position())} L {pair(to.position())} ")
    }
  }

  path
}

pub view KnottedRope(rope: Rope, feet: Vector, hands: Vector) {
  live start = rope.anchor.position()
  live slack = F64(rope.knots) - @start.distance_to(feet)
  live sag = if rope.is_locked { min(@slack * 1.5, 4.0) } else { 0.6 }
  live bend = (@start + hands) / 2.0 + Vector { y: @sag }
  live curve = "M {pair(@start)} Q {pair(@bend)} {pair(hands)}"

  <path
    class="rope-shadow"
    d="M {pair(@start)} Q {pair(@bend + (feet - hands) / 2.0)} {pair(feet)}"
  />
  <path class="rope" d={@curve}/>
  <path class="twist" d={@curve}/>
  for number in 1..=rope.knots {
    along = F64(number) / F64(rope.knots)
    left = 1.0 - along
    point = @start * (left * left) + @bend * (2.0 * left * along) + hands * (along * along)
    <circle class="rope-knot" cx={point.x} cy={point.y} r="0.12"/>
  }
}

// A number on a disc, which floats over a figure.
pub view Tag(number: Int, height: Int, ...g) {
  <g transform="translate(0 {-height})" ...>
    <circle class="disc" r="12"/>
    <text y="5">"{number}"</text>
  </g>
}
