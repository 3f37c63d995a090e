// The first rule: the rope locks only at whole knots, and the runner never gets farther from its
// anchor than its length.
import ./land { Length, Spot, knot, squared_gap }

pub const longest = 14

pub type Knots = Int where 1 <= it <= longest

// Until it's locked, a rope runs through her hands, and its length follows her.
pub data Rope { anchor: Spot, knots: Knots, is_locked: Bool }

// Where the runner is, and what holds her. Only this file can move her or change her rope.
pub type Tether { pub readonly spot: Spot, pub readonly rope: Rope? }
  claim if @rope is some(rope) {
    1 <= rope.knots <= 14 and reaches(rope.anchor, rope.knots, @spot)
  }
  // Until it's locked, no more of it is out than she needs.
  claim if @rope is some(rope) and not rope.is_locked {
    rope.knots == 1 or not reaches(rope.anchor, rope.knots - 1, @spot)
  }

pub spec fn reaches(anchor: Spot, knots: Int, spot: Spot) -> Bool {
  squared_gap(spot, anchor) <= (knots * knot) * (knots * knot)
}

// She has the same rope, on the same anchor, and if it's locked then it hasn't slipped.
pub spec fn is_same_hold(before: Rope?, after: Rope?) -> Bool {
  match before {
    some(rope) if not rope.is_locked =>
      after is some(later) and later.anchor == rope.anchor and not later.is_locked
    else => after == before
  }
}

// What she holds once she's given back her `former` rope, if she was at `spot` with none.
pub spec fn is_given_back(held: Rope?, former: Rope, spot: Spot) -> Bool {
  if former.is_locked and reaches(former.anchor, former.knots, spot) {
    held == former
  } else if reaches(former.anchor, 14, spot) {
    held is some(rope) and rope.anchor == former.anchor and not rope.is_locked
  } else {
    held is none
  }
}

// Where a rope of this many knots leaves a runner who makes for `wanted`.
spec fn is_held_at(spot: Spot, wanted: Spot, anchor: Spot, knots: Int) -> Bool {
  if reaches(anchor, knots, wanted) {
    spot == wanted
  } else {
    is_taut(spot, anchor, knots * knot) and is_in_line(spot, anchor, wanted)
  }
}

// Spots have whole coordinates, so these two allow a thousandth of a knot.
spec fn is_taut(spot: Spot, anchor: Spot, length: Int) -> Bool {
  least = length - knot / 1000
  least * least <= squared_gap(spot, anchor) <= length * length
}

// The spot is on the straight line from the anchor to `wanted`, and on that side of the anchor.
spec fn is_in_line(spot: Spot, anchor: Spot, wanted: Spot) -> Bool {
  (east, south) = (spot.x - anchor.x, spot.y - anchor.y)
  (x, y) = (wanted.x - anchor.x, wanted.y - anchor.y)
  aside = east * y - south * x  // How far it's off the line, times the line's length.
  east * x + south * y >= 0 and aside * aside <= (knot / 1000) * (knot / 1000) * (x * x + y * y)
}

pub fn Tether.new(spot: Spot) -> Tether {
  claim result.spot == spot and result.rope is none

  Tether { spot, rope: none }
}

// Does nothing if the whole rope wouldn't reach.
pub fn Tether.hook(edit self, anchor: Spot) {
  claim @spot == old @spot
  claim if reaches(anchor, 14, @spot) {
    @rope is some(rope) and rope.anchor == anchor and not rope.is_locked
  } else {
    @rope == old @rope
  }

  if @spot.is_within(longest * knot, anchor) {
    @rope = Rope { anchor, knots: knots_to_reach(@spot, anchor), is_locked: false }
  }
}

// Gives her back a rope that she had, without moving her. So if she has gone beyond the knot at
// which it was locked, it runs, and if the whole rope wouldn't reach, this does nothing.
pub fn Tether.hook_again(edit self, former: Rope) {
  proved require @rope is none
  claim @spot == old @spot and is_given_back(@rope, former, @spot)

  if former.is_locked and @spot.is_within(former.knots * knot, former.anchor) {
    @rope = former
  } else {
    @hook(former.anchor)
  }
}

pub fn Tether.let_go(edit self) {
  claim @spot == old @spot and @rope is none

  @rope = none
}

// Locks the rope at a knot. If she's farther out than that, it hauls her in.
pub fn Tether.lock_at(edit self, knots: Knots) {
  claim match old @rope {
    none => identical(self, old self)
    some(before) => @rope == Rope { ..before, knots, is_locked: true }
      and is_held_at(@spot, old @spot, before.anchor, knots)
  }

  anchor = @rope?.anchor else return
  @spot = pulled_within(@spot, knots * knot, anchor)
  @rope = Rope { anchor, knots, is_locked: true }
}

// Moves her to `wanted`, or as near to it as the rope allows.
pub fn Tether.move_to(edit self, wanted: Spot) {
  // A locked rope never slips, and a running one pays out to its last knot.
  claim match old @rope {
    none => @spot == wanted and @rope is none
    some(before) if before.is_locked =>
      @rope == before and is_held_at(@spot, wanted, before.anchor, before.knots)
    some(before) => @rope is some(after)
      and after.anchor == before.anchor
      and not after.is_locked
      and is_held_at(@spot, wanted, before.anchor, 14)
  }

  match @rope {
    none => @spot = wanted
    some(rope) if rope.is_locked => @spot = pulled_within(wanted, rope.knots * knot, rope.anchor)
    some(rope) => {
      @spot = pulled_within(wanted, longest * knot, rope.anchor)
      @rope = Rope { ..rope, knots: knots_to_reach(@spot, rope.anchor) }
    }
  }
}

fn knots_to_reach(spot: Spot, anchor: Spot) -> Knots {
  claim result == longest or spot.is_within(result * knot, anchor)
  claim result == 1 or not reaches(anchor, result - 1, spot)

  for knots in 1..longest {
    if spot.is_within(knots * knot, anchor) { return knots }
  }

  longest
}

// Slides a spot straight toward the anchor until it's within `length` of it.
fn pulled_within(spot: Spot, length: Length, anchor: Spot) -> Spot {
  require length >= knot
  claim result.is_within(length, anchor)
  claim if spot.is_within(length, anchor) {
    result == spot
  } else {
    is_taut(result, anchor, length) and is_in_line(result, anchor, spot)
  }

  if spot.is_within(length, anchor) { return spot }

  // The distance rounds up and the divisions round toward zero, so every error is inward.
  distance = spot.squared_distance(anchor).isqrt() + 1
  east = scaled(spot.x - anchor.x, length, distance)
  south = scaled(spot.y - anchor.y, length, distance)
  proof shrinks(spot.x - anchor.x, spot.y - anchor.y, east, south, length, distance)
  proof stays_taut(spot.x - anchor.x, spot.y - anchor.y, east, south, length, distance)
  proof stays_in_line(spot.x - anchor.x, spot.y - anchor.y, east, south, length, distance)
  Spot { x: anchor.x + east, y: anchor.y + south }
}

fn scaled(offset: Int, length: Length, distance: Int) -> Int {
  require distance > 0
  claim (result * distance) * (result * distance) <= (offset * length) * (offset * length)
  claim is_scaled(result, offset, length, distance)

  size = offset.abs() * length / distance
  shrunk = if offset < 0 { -size } else { size }
  proof squares_keep_order(shrunk * distance, offset * length)
  shrunk
}

// `part` is `whole * length / distance`, rounded toward zero.
spec fn is_scaled(part: Int, whole: Int, length: Int, distance: Int) -> Bool {
  (if whole < 0 { part <= 0 } else { part >= 0 })
    and part.abs() * distance <= whole.abs() * length < (part.abs() + 1) * distance
}

// Rounding costs her less than 10 units, which is a thousandth of a knot.
proof fn stays_taut(x: Int, y: Int, east: Int, south: Int, length: Int, distance: Int) {
  require knot <= length < distance and (distance - 1) * (distance - 1) <= x * x + y * y
  require is_scaled(east, x, length, distance) and is_scaled(south, y, length, distance)
  claim (length - 10) * (length - 10) <= east * east + south * south

  // Rounded outward instead, she'd be no more than one unit short of the rope's end.
  (wide, high) = (east.abs() + 1, south.abs() + 1)
  squares_keep_order(x * length, wide * distance)
  squares_keep_order(y * length, high * distance)
  squares_keep_order((length - 1) * distance, (distance - 1) * length)
  mul_monotonic((distance - 1) * (distance - 1), x * x + y * y, length * length)
  prove (length - 1) * (length - 1) * (distance * distance)
    <= (wide * wide + high * high) * (distance * distance)
  prove (length - 1) * (length - 1) <= wide * wide + high * high
  if east.abs() > length { squares_keep_order(length - 10, east) }
  if south.abs() > length { squares_keep_order(length - 10, south) }
}

// Nor does it move her more than 10 units to either side.
proof fn stays_in_line(x: Int, y: Int, east: Int, south: Int, length: Int, distance: Int) {
  require 0 < length < distance
  require is_scaled(east, x, length, distance) and is_scaled(south, y, length, distance)
  claim east * x + south * y >= 0
  claim (east * y - south * x) * (east * y - south * x) <= 100 * (x * x + y * y)

  // All that moves her off the line is what the two divisions dropped.
  (dropped_east, dropped_south) = (x * length - east * distance, y * length - south * distance)
  aside = east * y - south * x
  prove aside * distance == dropped_south * x - dropped_east * y  // The exact parts cancel.
  prove (dropped_east * y).abs() <= distance * y.abs()
  prove aside.abs() <= x.abs() + y.abs()  // Each dropped less than `distance`.
  squares_keep_order(aside, x.abs() + y.abs())
}

// If both sides of a right triangle shrink by a ratio, then so does its hypotenuse.
proof fn shrinks(x: Int, y: Int, east: Int, south: Int, length: Int, distance: Int) {
  require distance > 0 and x * x + y * y <= distance * distance
  require (east * distance) * (east * distance) <= (x * length) * (x * length)
  require (south * distance) * (south * distance) <= (y * length) * (y * length)
  claim east * east + south * south <= length * length

  prove (x * x + y * y) * (length * length) <= (distance * distance) * (length * length)
}

proof fn squares_keep_order(small: Int, large: Int) {
  require -large <= small <= large or large <= small <= -large
  claim small * small <= large * large
}
