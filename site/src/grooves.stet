// The arcs that she has carved in the mud.
import math { tau }
import ./land
import ./ring { Ring }
import ./vector { Vector, turn_between }

const max_grooves = 80

// An arc that goes clockwise from the angle `start`, through `sweep` radians.
pub data Groove { ring: Ring, start: F64, sweep: F64 }

pub data Grooves { all: List<Groove> = [] }

// Carves the short way between two points of a ring, and joins up any grooves that this touches.
pub fn Grooves.carve(edit self, ring: Ring, from: Vector, to: Vector) {
  first = (from - ring.center).angle()
  turn = turn_between(first, (to - ring.center).angle())
  var fresh = Groove { ring, start: min(first, first + turn), sweep: turn.abs() }
  for i in reverse 0..@all.size {
    if (fresh.continued_by(@all[i]) else @all[i].continued_by(fresh)) is some(joined) {
      fresh = joined
      _ = @all.remove(i)
    }
  }

  @all.push(fresh)
}

// If the mud is crowded, this fills in the oldest grooves that aren't on a ring that she needs.
pub fn Grooves.silt_up(edit self, needed: [Ring]) {
  while @all.size > max_grooves {
    _ = @all.remove(@all.find_where(groove => not needed.has(groove.ring)) else return)
  }
}

// How many knots of a ring have been carved.
pub fn Grooves.length_on(self, ring: Ring) -> F64 {
  var sweep = 0.0
  for groove in @all {
    if groove.ring == ring { sweep += groove.sweep }
  }

  sweep * ring.radius
}

// Where the grooves on these rings cross one another.
pub fn Grooves.crossings(self, rings: [Ring]) -> List<Vector> {
  var found = List<Vector>()
  for i, ring in rings {
    for other in rings[..i] {
      for point in ring.crossings(other) {
        if land.has(point) and @pass(ring, point) and @pass(other, point) { found.push(point) }
      }
    }
  }

  found
}

// Whether the ring has been carved where it comes nearest to a point.
pub fn Grooves.pass(self, ring: Ring, point: Vector) -> Bool {
  angle = (point - ring.center).angle()
  @all.any(groove => groove.ring == ring and (angle - groove.start).floor_mod(tau) <= groove.sweep)
}

// The two as one groove, if `next` starts somewhere along this one.
fn Groove.continued_by(self, next: Groove) -> Groove? {
  offset = (next.start - @start).floor_mod(tau)
  if next.ring != @ring or offset > @sweep + 1e-6 { return none }
  Groove { ..self, sweep: min(tau, max(@sweep, offset + next.sweep)) }
}
