// The second rule: every lost corner has enough recorded distances from earlier landmarks to
// identify it.
import ./land { Length, Spot, X, Y, knot, squared_gap }
import ./rope { Knots }

// A recorded distance is a whole number of knots, and is right to within this much.
pub const slack = knot / 25

// Spots that are this close together count as the same place.
pub const stride = knot / 4

pub type Slack = Int where 0 <= it <= knot

// A corner was this many knots from the landmark numbered `from`, which truly stood at `origin`.
pub data Clue { from: Size, origin: Spot, knots: Knots }

// A stone has no clues, and a lost corner has some.
pub data Landmark { spot: Spot, clues: List<Clue> = [] }

// The stones come first, and then the lost corners in the order that they're to be found.
pub type Record { pub readonly landmarks: List<Landmark>, pub readonly stone_count: Size }
  claim @stone_count <= @landmarks.size
  claim every i in @stone_count..@landmarks.size {
    every clue in @landmarks[i].clues {
      clue.from < i and @landmarks[clue.from].spot == clue.origin
    }
  }
  claim every i in @stone_count..@landmarks.size { is_identified(@landmarks[i]) }

// The corner agrees with its clues, and nowhere else on the land does. This and the next two say
// what README.md promises, and so take no limit or helper from the code that they judge.
spec fn is_identified(corner: Landmark) -> Bool {
  agrees_to_a_25th(corner.spot, corner.clues)
    and (every spot: Spot {
      if agrees_to_a_25th(spot, corner.clues) { is_within_a_quarter(spot, corner.spot) }
    })
}

spec fn agrees_to_a_25th(spot: Spot, clues: [Clue]) -> Bool {
  every clue in clues {
    (least, most) = ((25 * clue.knots - 1) * knot, (25 * clue.knots + 1) * knot)
    least * least <= 25 * 25 * squared_gap(spot, clue.origin) <= most * most
  }
}

spec fn is_within_a_quarter(a: Spot, b: Spot) -> Bool { 4 * 4 * squared_gap(a, b) <= knot * knot }

pub fn Record.new(stones: [Spot]) -> Record {
  claim result.stone_count == stones.size and result.landmarks.map(stone => stone.spot) == stones

  Record { landmarks: stones.map(spot => Landmark { spot }), stone_count: stones.size }
}

pub fn Record.corner_count(self) -> Size { @landmarks.size - @stone_count }

// Returns false, and adds nothing, unless the corner's clues identify it.
pub fn Record.add(edit self, corner: Landmark) -> Bool {
  spec has_landmarks = every clue in corner.clues {
    (old @landmarks).get(clue.from)?.spot == clue.origin
  }

  claim result == (has_landmarks and is_identified(corner))
  claim @landmarks == if result { old @landmarks + [corner] } else { old @landmarks }
  claim @stone_count == old @stone_count

  for clue in corner.clues {
    if @landmarks.get(clue.from)?.spot != clue.origin { return false }
  }

  if not fits(corner.spot, corner.clues, slack) { return false }
  if not corner.is_pinned_down(slack, stride) { return false }
  @landmarks.push(corner)
  true
}

pub fn Clue.fits(self, spot: Spot, within: Slack) -> Bool {
  (short, long) = (@knots * knot - within, @knots * knot + within)
  short * short <= spot.squared_distance(@origin) <= long * long
}

fn fits(spot: Spot, clues: [Clue], within: Slack) -> Bool {
  clues.all(clue => clue.fits(spot, within))
}

// Whether all the spots that fit the clues, to `within`, are `near` the corner.
pub fn Landmark.is_pinned_down(self, within: Slack, near: Length) -> Bool {
  claim result == every spot: Spot {
    if fits(spot, @clues, within) { spot.is_within(near, @spot) }
  }

  whole = Plot { west: 0, east: land.width * knot, north: 0, south: land.height * knot }
  @is_pinned_down_in(whole, within, near)
}

// There are billions of spots, so this clears a whole plot at once where it can, and otherwise
// halves it.
fn Landmark.is_pinned_down_in(self, plot: Plot, within: Slack, near: Length) -> Bool {
  claim result == every spot: Spot {
    if plot.has(spot) and fits(spot, @clues, within) { spot.is_within(near, @spot) }
  }

  if plot.squared_distances(@spot).1 <= near * near { return true }
  for clue in @clues {
    if clue.misses(plot, within) { return true }
  }

  (first, second) = plot.halves() else {
    // This is a single spot, which is far from the corner and misses no clue.
    spec stray = Spot { x: plot.west, y: plot.north }
    prove plot.has(stray) and fits(stray, @clues, within) and not stray.is_within(near, @spot)
    return false
  }

  @is_pinned_down_in(first, within, near) and @is_pinned_down_in(second, within, near)
}

fn Clue.misses(self, plot: Plot, within: Slack) -> Bool {
  claim if result {
    every spot: Spot {
      if plot.has(spot) { not @fits(spot, within) }
    }
  }

  claim if plot.west == plot.east and plot.north == plot.south {
    result or @fits(Spot { x: plot.west, y: plot.north }, within)
  }

  (short, long) = (@knots * knot - within, @knots * knot + within)
  (least, most) = plot.squared_distances(@origin)
  most < short * short or least > long * long
}

// A rectangle of spots, with its edges.
type Plot { west: X, east: X, north: Y, south: Y }
  claim @west <= @east and @north <= @south

spec fn Plot.has(self, spot: Spot) -> Bool {
  @west <= spot.x <= @east and @north <= spot.y <= @south
}

// This is none for a single spot.
fn Plot.halves(self) -> (Plot, Plot)? {
  claim if result is some((first, second)) {
    every spot: Spot { @has(spot) == (first.has(spot) or second.has(spot)) }
  }

  claim (result is none) == (@west == @east and @north == @south)

  if @east - @west > max(@south - @north, 0) {
    middle = (@west + @east) / 2
    (Plot { ..self, east: middle }, Plot { ..self, west: middle + 1 })
  } else if @south > @north {
    middle = (@north + @south) / 2
    (Plot { ..self, south: middle }, Plot { ..self, north: middle + 1 })
  } else {
    none
  }
}

// The least and the greatest squared distance from `origin` to a spot of the plot.
fn Plot.squared_distances(self, origin: Spot) -> (Int, Int) {
  claim every spot: Spot {
    if @has(spot) { result.0 <= spot.squared_distance(origin) <= result.1 }
  }

  claim if @west == @east and @north == @south {
    result.0 == result.1 and result.0 == squared_gap(Spot { x: @west, y: @north }, origin)
  }

  across = squares_between(@west - origin.x, @east - origin.x)
  down = squares_between(@north - origin.y, @south - origin.y)
  prove every spot: Spot {
    if @has(spot) {
      across.0 + down.0 <= spot.squared_distance(origin) <= across.1 + down.1
    }
  } by {
    // A squared distance has a part for each axis, and each is bounded by itself.
    bounds_square(@west - origin.x, spot.x - origin.x, @east - origin.x)

    // The same goes for north and south.
    bounds_square(@north - origin.y, spot.y - origin.y, @south - origin.y)
  }

  (across.0 + down.0, across.1 + down.1)
}

// The least and the greatest square of the numbers from `low` to `high`.
fn squares_between(low: Int, high: Int) -> (Int, Int) {
  least = if low > 0 { low * low } else if high < 0 { high * high } else { 0 }
  (least, max(low * low, high * high))
}

proof fn bounds_square(low: Int, n: Int, high: Int) {
  require -land.width * knot <= low and high <= land.width * knot
  claim if low <= n <= high {
    squares_between(low, high).0 <= n * n <= squares_between(low, high).1
  }
}
