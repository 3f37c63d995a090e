// Invents a village's fields and the record of their corners. It only proposes corners, and the
// Record decides whether their clues are enough.
import math { tau }
import random { Rng }
import ./hazards { Hazards, scatter_pools }
import ./land { Spot, knot }
import ./record { Clue, Landmark, Record, slack }
import ./ring { Ring }
import ./rope { Knots }
import ./vector { Vector }
import ./village { Village }

// How far a corner may stray from its place in the grid, in knots. Much more would dent a field.
const wander = 1.5

const shortest_clue = 4

// In every village, more than half of all attempts succeed.
const max_attempts = 200

// A field's corners are numbers of landmarks, and go clockwise.
pub data Field { corners: List<Size> }

pub data Estate { record: Record, fields: List<Field>, hazards: Hazards = Hazards {} }

pub type FloodNumber = Int where 0 <= it <= 999_999_999

// This is all that it takes to bring the same fields back.
pub data Flood { village: Village, number: FloodNumber }

pub fn Flood.first(village: Village) -> Flood { Flood { village, number: village.first_number } }

// The same flood always gives the same estate.
pub fn Flood.estate(self) -> Estate {
  var rng = random.new(@number)
  Estate.invent(@village, edit rng)
}

pub fn Estate.invent(village: Village, edit rng: Rng) -> Estate {
  for _ in 0..max_attempts {
    if attempt(village, edit rng) is some(estate) { return estate }
  }

  panic("this village has too few stones to be surveyed")
}

// This is none if the stones that it picks leave some corner that can't be identified.
fn attempt(village: Village, edit rng: Rng) -> Estate? {
  var order = List.filled_by((village.columns + 1) * (village.rows + 1), node => node)
  rng.shuffle(edit order)

  var stones = List<Spot>()
  for node in order[..village.stones] {
    stray = Vector.at_angle(rng.float() * tau) * (wander * rng.float().sqrt())
    stones.push(Spot.nearest(grid_position(village, node) + stray))
  }

  var record = Record(stones)
  for placed in village.stones..order.size {
    found =
      try order[placed..].find_where(node => add_corner(edit record, grid_position(village, node)))
    order.swap(placed, placed + found)
  }

  pools = scatter_pools(village.pools, record.landmarks.map(landmark => landmark.spot), edit rng)
  hazards = Hazards { pools, hippo_count: village.hippos }
  Estate { record, fields: fields_of(village, order), hazards }
}

// The grid's nodes are numbered row by row.
fn grid_position(village: Village, node: Int) -> Vector {
  across = F64(node % (village.columns + 1)) / F64(village.columns)
  down = F64(node / (village.columns + 1)) / F64(village.rows)
  Vector {
    x: F64(land.width) / 2.0 + (across - 0.5) * village.width,
    y: F64(land.height) / 2.0 + (down - 0.5) * village.height,
  }
}

// `order` has the node that each landmark stands at.
fn fields_of(village: Village, order: [Int]) -> List<Field> {
  row_size = village.columns + 1
  List.filled_by(village.columns * village.rows, cell => {
    first = cell + cell / village.columns
    nodes = [first, first + 1, first + row_size + 1, first + row_size]
    Field { corners: nodes.map(node => order.find(node) else panic("every node has a landmark")) }
  })
}

// The newest landmarks are tried first, so that a fresh stake often anchors the next swing.
fn add_corner(edit record: Record, ideal: Vector) -> Bool {
  for newer in reverse 0..record.landmarks.size {
    for older in 0..newer {
      for crossing in crossings_near(record, ideal, newer, older) {
        if with_enough_clues(record, crossing) is some(corner) and record.add(corner) {
          return true
        }
      }
    }
  }

  false
}

// The places near `ideal` that are a whole number of knots from two landmarks.
fn crossings_near(record: Record, ideal: Vector, first: Size, second: Size) -> List<Landmark> {
  var found = List<Landmark>()
  for one in clues_near(record, first, ideal) {
    for other in clues_near(record, second, ideal) {
      for point in ring_of(one).crossings(ring_of(other)) {
        if point.distance_to(ideal) <= wander {
          found.push(Landmark { spot: Spot.nearest(point), clues: [one, other] })
        }
      }
    }
  }

  found
}

// The whole distances from a landmark that pass within a knot or so of a position.
fn clues_near(record: Record, from: Size, position: Vector) -> List<Clue> {
  origin = record.landmarks[from].spot
  about = origin.position().distance_to(position).round().to_int_clamped(0, 100)
  lengths = [about, about - 1, about + 1].filter_map(length => Knots.of(length))
  lengths.filter(knots => knots >= shortest_clue).map(knots => Clue { from, origin, knots })
}

// If two clues leave any doubt, this looks for a third landmark that happens to be a whole number
// of knots away.
fn with_enough_clues(record: Record, crossing: Landmark) -> Landmark? {
  if is_plain_to_see(crossing) { return crossing }
  for from in 0..record.landmarks.size {
    for third in clues_near(record, from, crossing.spot.position()) {
      if not third.fits(crossing.spot, slack) { continue }
      corner = Landmark { ..crossing, clues: crossing.clues + [third] }
      if is_plain_to_see(corner) { return corner }
    }
  }

  none
}

// The Record would accept a corner that only a perfect surveyor could find. A player's stakes are
// a little off, so the clues mustn't come close to fitting anywhere else.
fn is_plain_to_see(corner: Landmark) -> Bool { corner.is_pinned_down(knot * 3 / 4, knot * 2) }

fn ring_of(clue: Clue) -> Ring {
  Ring { center: clue.origin.position(), radius: F64(clue.knots) }
}
