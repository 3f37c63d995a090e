// A link to a flood, and perhaps to a rival's survey of it. Anyone can write one, so it's checked
// whole before any of it is used.
import ./flood { Flood, FloodNumber }
import ./land { Spot, X, Y, knot }
import ./record { Record }
import ./survey { Seconds, Stake }
import ./village { Village }

pub data Link { flood: Flood, rival: List<Stake>? }

// The query that challenges a friend to beat these stakes.
pub fn challenge(flood: Flood, stakes: [Stake]) -> Text {
  "?flood={write_flood(flood)}&rival={write_stakes(stakes)}"
}

fn write_flood(flood: Flood) -> Text { "{flood.village.name}-{flood.number}" }

fn write_stakes(stakes: [Stake]) -> Text {
  stakes.map(stake => "{stake.spot.x}-{stake.spot.y}-{stake.seconds}").join("-")
}

// Reads the values of an address's `flood` and `rival`. This is none if the link is damaged.
pub fn read(flood_text: Str?, rival_text: Str?) -> Link? {
  flood = try read_flood(try flood_text)
  written = rival_text else return Link { flood, rival: none }
  stakes = try read_stakes(written)
  if not could_finish(flood.estate().record, stakes) { return none }
  Link { flood, rival: stakes }
}

fn read_flood(text: Str) -> Flood? {
  (name, some(digits)) = text.cut('-') else return none
  Flood {
    village: try Village.from_name(name),
    number: try FloodNumber.of(try digits.parse_digits(10)),
  }
}

fn read_stakes(text: Str) -> List<Stake>? {
  parts = text.split('-').list()
  if parts.size % 3 != 0 { return none }
  var stakes = List<Stake>()
  for i in 0..parts.size / 3 {
    stakes.push(try read_stake(parts[3 * i], parts[3 * i + 1], parts[3 * i + 2]))
  }

  stakes
}

fn read_stake(x: Str, y: Str, seconds: Str) -> Stake? {
  spot = Spot { x: try X.of(try x.parse_digits(10)), y: try Y.of(try y.parse_digits(10)) }
  Stake { spot, seconds: try Seconds.of(try seconds.parse_digits(10)) }
}

fn could_finish(record: Record, stakes: [Stake]) -> Bool {
  if stakes.size != record.corner_count() { return false }
  stones = record.landmarks[..record.stone_count]
  for i, stake in stakes {
    if stones.any(stone => stake.spot.is_within(knot, stone.spot)) { return false }
    if stakes[..i].any(earlier => stake.spot.is_within(knot, earlier.spot)) { return false }
    if i > 0 and stake.seconds < stakes[i - 1].seconds { return false }
  }

  true
}
