// A link to a flood, and perhaps to a rival's survey of it. Anyone can write one, so it's checked
// whole before any of it is used.
import ./flood { Flood, FloodNumber }
import ./land { Spot, X, Y, knot }
import ./posts { Stake, is_finished }
import ./record { Record }
import ./stopwatch { Seconds }
import ./village { Village }

pub data Link { flood: Flood, rival: List<Stake>? }

// The query that challenges a friend to beat these stakes.
pub fn challenge(flood: Flood, stakes: [Stake]) -> Text {
  "?flood={write_flood(flood)}&rival={write_stakes(stakes)}"
}

fn write_flood(flood: Flood) -> Text { "{flood.village.name}-{flood.number}" }

fn write_stakes(stakes: [Stake]) -> Text {
  claim if stakes.size > 0 { spells(result.parts('-'), stakes) }

  var text = ""
  for i, stake in stakes {
    invariant if i == 0 { text == "" } else { spells(text.parts('-'), stakes[..i]) }

    written = write_stake(stake)
    text = if i == 0 { written } else { "{text}-{written}" }
  }

  text
}

fn write_stake(stake: Stake) -> Text {
  claim result.parts('-') == [decimal(stake.spot.x), decimal(stake.spot.y), decimal(stake.seconds)]

  "{stake.spot.x}-{stake.spot.y}-{stake.seconds}"
}

// It's the village's name, a hyphen, and the flood's number in nothing but digits.
spec fn names(text: Str, flood: Flood) -> Bool {
  (name, digits) = text.cut('-')
  name == flood.village.name and digits?.parse_digits(10) == some(flood.number)
}

// The parts are three whole numbers for each stake in order, in nothing but digits.
spec fn spells(parts: [[u8]], stakes: [Stake]) -> Bool {
  parts.size == 3 * stakes.size
    and (every i, stake in stakes {
      parts[3 * i].parse_digits(10) == some(stake.spot.x)
        and parts[3 * i + 1].parse_digits(10) == some(stake.spot.y)
        and parts[3 * i + 2].parse_digits(10) == some(stake.seconds)
    })
}

// Reads the values of an address's `flood` and `rival`. This is none if the link is damaged.
pub fn read(flood_text: Str?, rival_text: Str?) -> Link? {
  claim if result is some(link) { flood_text is some(text) and names(text, link.flood) }

  // A rival is never dropped or made up, and is one that the game itself could have left.
  claim if result is some(link) { (link.rival is none) == (rival_text is none) }
  claim if result is some(link) and link.rival is some(stakes) {
    rival_text is some(text)
      and spells(text.parts('-'), stakes)
      and is_finished(link.flood.estate().record, stakes)
  }

  flood = try read_flood(try flood_text)
  written = rival_text else return Link { flood, rival: none }
  stakes = try read_stakes(written)
  if not could_finish(flood.estate().record, stakes) { return none }
  Link { flood, rival: stakes }
}

// Every finished survey's link is accepted, and gives back just its flood, its stakes and its
// times.
pub proof fn reads_back(flood: Flood, stakes: List<Stake>) {
  require stakes.size > 0 and is_finished(flood.estate().record, stakes)
  claim if write_stakes(stakes) returns written
      and read(write_flood(flood), written) returns found {
    found == Link { flood, rival: stakes }
  }
}

fn read_flood(text: Str) -> Flood? {
  claim every meant: Flood {
    if text == write_flood(meant) { result == meant }
  }

  (name, some(digits)) = text.cut('-') else return none
  Flood {
    village: try Village.from_name(name),
    number: try FloodNumber.of(try digits.parse_digits(10)),
  }
}

fn read_stakes(text: Str) -> List<Stake>? {
  claim if result is some(found) { spells(text.parts('-'), found) }
  claim every meant: List<Stake> {
    if spells(text.parts('-'), meant) { result == meant }
  }

  parts = text.split('-').list()
  if parts.size % 3 != 0 { return none }
  var stakes = List<Stake>()
  for i in 0..parts.size / 3 {
    stakes.push(try read_stake(parts[3 * i], parts[3 * i + 1], parts[3 * i + 2]))
  }

  stakes
}

fn read_stake(x: Str, y: Str, seconds: Str) -> Stake? {
  spot = Spot { x: try X.of(try x.parse_digits(10)), y: try Y.of(try y.parse_digits(10)) }
  Stake { spot, seconds: try Seconds.of(try seconds.parse_digits(10)) }
}

fn could_finish(record: Record, stakes: [Stake]) -> Bool {
  claim result == is_finished(record, stakes)

  if stakes.size != record.corner_count() { return false }
  stones = record.landmarks[..record.stone_count]
  for i, stake in stakes {
    if stones.any(stone => stake.spot.is_within(knot, stone.spot)) { return false }
    if stakes[..i].any(earlier => stake.spot.is_within(knot, earlier.spot)) { return false }
    if i > 0 and stake.seconds < stakes[i - 1].seconds { return false }
  }

  true
}
