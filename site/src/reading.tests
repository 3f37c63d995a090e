// How page tests read the page back.
import test_tabs { BrowserTab, css, wait }
import ./flood { Flood, FloodNumber }
import ./helpers { follow, stake_1 }
import ./vector { Vector }
import ./village { Village }

pub fn map() -> Text { css("#map") }

pub fn drawn(tab: BrowserTab, selector: Str, attribute: Str) -> Text {
  tab.attribute(css(selector), attribute) else panic("it isn't drawn")
}

pub fn read_pair(text: Str) -> Vector {
  numbers = text.split(',').list().filter_map(number => number.to_float())
  Vector { x: numbers[0], y: numbers[1] }
}

// The corners in a polygon's points, or in one piece of a path.
pub fn corners_in(text: Str) -> List<Vector> {
  text.split(' ').list().filter(word => word.has(',')).map(read_pair)
}

// The arguments of one step of a transform, such as the one that begins "rotate(".
pub fn numbers_after(opening: Str, transform: Str) -> List<F64> {
  rest = transform.cut_text(opening).1 else panic("it has no such step")
  rest.cut(')').0.split(' ').list().filter_map(number => number.to_float())
}

// Reads back where a figure is drawn.
pub fn position_of(tab: BrowserTab, selector: Str) -> Vector {
  transform = tab.attribute(css(selector), "transform") else panic("it isn't placed")
  read_pair(transform.replace("translate(", "").cut(')').0)
}

pub fn surveyor(tab: BrowserTab) -> Vector { position_of(tab, ".surveyor") }

pub fn post_selector(post: Int) -> Text { ".post-{post}" }

pub fn position_of_post(tab: BrowserTab, post: Int) -> Vector {
  position_of(tab, post_selector(post))
}

// How many posts the map has besides Abu's four stones.
pub fn stakes_in_abu(tab: BrowserTab) -> Int { tab.count(css(".post")) - 4 }

pub fn is_at_rest(tab: BrowserTab) -> Bool {
  before = surveyor(tab)
  wait(200ms)
  surveyor(tab) == before
}

// Where on the map the middle of each match really shows, after every transform and style.
pub fn seen_at(tab: BrowserTab, selector: Str) -> List<Vector> {
  frame = tab.bounding_box(map())
  view_box = drawn(tab, "#map", "viewBox").split(' ').list().filter_map(word => word.to_float())
  tab.bounding_boxes(css(selector)).map(box => {
    pixels = Vector { x: box.x + box.width / 2.0 - frame.x, y: box.y + box.height / 2.0 - frame.y }
    Vector { x: view_box[0], y: view_box[1] } + pixels * (view_box[2] / frame.width)
  })
}

// Her arms meet 25 units above her feet, in a figure that's scaled and leans. The shadow at her
// feet is 18 units wide, which gives the scale after every style.
pub fn drawn_hands(tab: BrowserTab) -> Vector {
  scale = tab.bounding_box(css(".footing")).width / tab.bounding_box(map()).width * 32.0 / 18.0
  lean = numbers_after("rotate(", drawn(tab, ".surveyor .footing + g", "transform"))[0].to_radians()
  surveyor(tab) + Vector { x: lean.sin(), y: -lean.cos() } * (25.0 * scale)
}

// Checks the rope, its shadow and its knots, and returns how far its middle hangs below its ends'.
pub fn expect_rope(tab: BrowserTab, anchor: Vector, knots: Int) -> F64 {
  [first, bend, last] = corners_in(drawn(tab, ".rope", "d")) else panic("a rope is one curve")
  expect first.distance_to(anchor) < 0.002 and last.distance_to(drawn_hands(tab)) < 0.005
  expect bend.x.is_near((first.x + last.x) / 2.0, 0.002)
  expect drawn(tab, ".twist", "d") == drawn(tab, ".rope", "d")

  shadow = corners_in(drawn(tab, ".rope-shadow", "d"))
  expect shadow[0] == first and shadow[2] == surveyor(tab)

  // The knots are evenly spaced along it, and the last is in her hands.
  seen = seen_at(tab, ".rope-knot")
  expect seen.size == knots
  for i, knot in seen {
    share = F64(i + 1) / F64(knots)
    (near, far) = (first + (bend - first) * share, bend + (last - bend) * share)
    expect knot.distance_to(near + (far - near) * share) < 0.01
  }

  (bend.y - (first.y + last.y) / 2.0) / 2.0
}

pub fn expect_ring(tab: BrowserTab, anchor: Vector, knots: Int) {
  expect drawn(tab, ".reach", "r") == "{knots}"
  expect seen_at(tab, ".reach")[0].distance_to(anchor) < 0.01
}

// Whether the map has this flood's stones, and no stakes.
pub fn shows(tab: BrowserTab, place: Village, number: FloodNumber) -> Bool {
  stones = Flood { village: place, number }.estate().record.landmarks[..place.stones]
  tab.count(css(".post")) == stones.size
    and stones.size.all_below(
      i => position_of_post(tab, i).distance_to(stones[i].spot.position()) < 0.001
    )
}

pub fn says_friendly(tab: BrowserTab) -> Bool {
  tab.texts(css("aside")).any(words => words.contains("friendly"))
}

pub fn race_lines(tab: BrowserTab) -> List<Text> {
  tab.texts(css(".friendly p")).filter(line => not line.is_empty())
}

// The link holds the stakes that are on the map, at these times.
pub fn expect_stakes(tab: BrowserTab, address: Str, times: [Int]) {
  stakes = follow(address)?.rival else panic("it has no rival")
  expect stakes.map(stake => stake.seconds) == times
  for i, stake in stakes {
    expect position_of_post(tab, stake_1 + i).distance_to(stake.spot.position()) < 0.001
  }
}
