// The first rule: the rope locks only at whole knots, and the runner never gets farther from its
// anchor than its length.
import ./land { Length, Spot, knot }

pub const longest = 14

pub type Knots = Int where 1 <= it <= longest

// Until it's locked, a rope runs through her hands, and its length follows her.
pub data Rope { anchor: Spot, knots: Knots, is_locked: Bool }

// Where the runner is, and what holds her. Only this file can move her or change her rope.
pub type Tether { pub readonly spot: Spot, pub readonly rope: Rope? }
  claim if @rope is some(rope) {
    spec east = @spot.x - rope.anchor.x
    spec south = @spot.y - rope.anchor.y
    east * east + south * south <= (rope.knots * knot) * (rope.knots * knot)
  }

pub fn Tether.new(spot: Spot) -> Tether { Tether { spot, rope: none } }

// Does nothing if the whole rope wouldn't reach.
pub fn Tether.hook(edit self, anchor: Spot) {
  claim @spot == old @spot
  claim if @spot.is_within(longest * knot, anchor) { @rope?.anchor == anchor }

  if @spot.is_within(longest * knot, anchor) {
    @rope = Rope { anchor, knots: knots_to_reach(@spot, anchor), is_locked: false }
  }
}

pub fn Tether.let_go(edit self) { @rope = none }

// Locks the rope at a knot. If she's farther out than that, it hauls her in.
pub fn Tether.lock_at(edit self, knots: Knots) {
  claim if old @rope is some(before) { @rope == Rope { ..before, knots, is_locked: true } }

  anchor = @rope?.anchor else return
  @spot = pulled_within(@spot, knots * knot, anchor)
  @rope = Rope { anchor, knots, is_locked: true }
}

// Moves her to `wanted`, or as near to it as the rope allows.
pub fn Tether.move_to(edit self, wanted: Spot) {
  // A locked rope never slips, and no rope holds her back from a spot that it reaches.
  claim match old @rope {
    none => @spot == wanted and @rope is none
    some(before) if before.is_locked =>
      @rope == before and (@spot == wanted) == wanted.is_within(before.knots * knot, before.anchor)
    some(before) => @rope?.anchor == before.anchor
      and (@spot == wanted) == wanted.is_within(longest * knot, before.anchor)
  }

  match @rope {
    none => @spot = wanted
    some(rope) if rope.is_locked => @spot = pulled_within(wanted, rope.knots * knot, rope.anchor)
    some(rope) => {
      @spot = pulled_within(wanted, longest * knot, rope.anchor)
      @rope = Rope { ..rope, knots: knots_to_reach(@spot, rope.anchor) }
    }
  }
}

fn knots_to_reach(spot: Spot, anchor: Spot) -> Knots {
  claim result == longest or spot.is_within(result * knot, anchor)

  for knots in 1..longest {
    if spot.is_within(knots * knot, anchor) { return knots }
  }

  longest
}

// Slides a spot straight toward the anchor until it's within `length` of it.
fn pulled_within(spot: Spot, length: Length, anchor: Spot) -> Spot {
  claim result.is_within(length, anchor)
  claim if spot.is_within(length, anchor) { result == spot }

  if spot.is_within(length, anchor) { return spot }

  // The distance rounds up and the divisions round toward zero, so every error is inward.
  distance = spot.squared_distance(anchor).isqrt() + 1
  east = scaled(spot.x - anchor.x, length, distance)
  south = scaled(spot.y - anchor.y, length, distance)
  proof shrinks(spot.x - anchor.x, spot.y - anchor.y, east, south, length, distance)
  Spot { x: anchor.x + east, y: anchor.y + south }
}

fn scaled(offset: Int, length: Length, distance: Int) -> Int {
  require distance > 0
  claim (result * distance) * (result * distance) <= (offset * length) * (offset * length)

  size = offset.abs() * length / distance
  shrunk = if offset < 0 { -size } else { size }
  proof squares_keep_order(shrunk * distance, offset * length)
  shrunk
}

// If both sides of a right triangle shrink by a ratio, then so does its hypotenuse.
proof fn shrinks(x: Int, y: Int, east: Int, south: Int, length: Int, distance: Int) {
  require distance > 0 and x * x + y * y <= distance * distance
  require (east * distance) * (east * distance) <= (x * length) * (x * length)
  require (south * distance) * (south * distance) <= (y * length) * (y * length)
  claim east * east + south * south <= length * length

  prove (x * x + y * y) * (length * length) <= (distance * distance) * (length * length)
}

proof fn squares_keep_order(small: Int, large: Int) {
  require -large <= small <= large or large <= small <= -large
  claim small * small <= large * large
}
