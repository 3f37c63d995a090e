// How the surveyor skids. This only works out where she'd like to go next, and her Tether decides
// where she ends up. Speeds are in knots a second.
import ./land { Spot }
import ./ring { Ring }
import ./rope { Tether, is_same_hold, longest }
import ./vector { Vector, turn_between }

const acceleration = 18.0

// How quickly she stops when she's coasting, and when she digs her heels in.
const coasting_friction = 4.0
const heel_friction = 26.0

// A target that's up to this far inside the rope's ring still means that she should lean on it.
const leaning_band = 2.0

pub type Steering = coast | dig_in | along(Vector) | toward(Vector)

pub data Runner { tether: Tether, velocity: Vector = Vector {}, push: Vector = Vector {} }

pub fn Runner.position(self) -> Vector { @tether.spot.position() }
pub fn Runner.speed(self) -> F64 { @velocity.length() }

// The ring that a locked rope keeps her inside.
pub fn Runner.ring(self) -> Ring? {
  rope = try @tether.rope
  if rope.is_locked {
    Ring { center: rope.anchor.position(), radius: F64(rope.knots) }
  } else {
    none
  }
}

// The ring that she's carving, if she's leaning on a locked rope.
pub fn Runner.taut_ring(self) -> Ring? {
  ring = try @ring()
  if ring.center.distance_to(@position()) > ring.radius - 0.02 { ring } else { none }
}

// `grip` is 1 on ordinary mud, and less where it's wetter.
pub fn Runner.step(edit self, steering: Steering, grip: F64, seconds: F64) {
  claim is_same_hold(old @tether.rope, @tether.rope)

  @push = match steering {
    :coast | :dig_in => Vector {}
    :along(heading) => @push_along(heading.direction())
    :toward(target) => @push_toward(target)
  }

  slowing = (@speed() * @drag() + friction(steering)) * grip * seconds
  @velocity =
    @velocity.at_most(max(0.0, @speed() - slowing)) + @push * (acceleration * grip * seconds)
  @slide(seconds)
}

table friction(steering: Steering) -> F64 {
  :coast  => coasting_friction
  :dig_in => heel_friction
  else    => 0.0
}

// She's slowest while rope runs through her hands, which gives the player time to count the knots.
fn Runner.drag(self) -> F64 {
  if @taut_ring() is not none { return 1.3 }
  if @tether.rope?.is_locked == false { 2.8 } else { 1.7 }
}

fn Runner.push_along(self, heading: Vector) -> Vector {
  ring = @taut_ring() else return heading
  outward = (@position() - ring.center).direction()
  if heading.along(outward) < -0.8 { return heading }
  lean(outward, heading.along(outward.quarter_turned()) * 2.0)
}

fn Runner.push_toward(self, target: Vector) -> Vector {
  ring = @ring() else return @approach(target - @position())
  reach = target - ring.center
  if reach.length() < ring.radius - leaning_band { return @approach(target - @position()) }
  if @taut_ring() is none {
    return @approach(ring.center + reach.direction() * (ring.radius + 1.0) - @position())
  }

  outward = (@position() - ring.center).direction()
  onward = outward.quarter_turned()
  way_round = turn_between(outward.angle(), reach.angle()) * ring.radius
  lean(outward, @approach(onward * way_round).along(onward))
}

// She eases off too late on purpose, and so overshoots a little, as anyone would on silt.
fn Runner.approach(self, offset: Vector) -> Vector {
  (offset * 0.7 - @velocity * 0.11).at_most(1.0)
}

// A push round the ring, with enough weight on the rope to keep it taut.
fn lean(outward: Vector, clockwise: F64) -> Vector {
  outward.quarter_turned() * clockwise.clamp(-1.0, 1.0) + outward * 0.3
}

// Whatever stops her, the land's edge or the rope, takes away her speed in that direction.
fn Runner.slide(edit self, seconds: F64) {
  wanted = @position() + @velocity * seconds
  @tether.move_to(Spot.nearest(wanted))
  if not 0.0 <= wanted.x <= F64(land.width) { @velocity.x = 0.0 }
  if not 0.0 <= wanted.y <= F64(land.height) { @velocity.y = 0.0 }

  rope = @tether.rope else return
  reach = wanted - rope.anchor.position()
  if reach.length() >= F64(if rope.is_locked { rope.knots } else { longest }) {
    @velocity -= reach.direction() * max(0.0, @velocity.along(reach.direction()))
  }
}
