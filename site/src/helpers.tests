import url
import ./finish { Finish }
import ./flood { Estate, Field, Flood }
import ./land { Spot }
import ./link { Link }
import ./posts { Stake }
import ./record { Clue, Landmark, Record }
import ./vector { Vector }

// The spot that's this many knots east and south of the land's corner.
pub fn at(x: F64, y: F64) -> Spot { Spot.nearest(Vector { x, y }) }

// The posts' numbers wherever there are four stones, as in Abu and in two_fields.
pub const sun_stone = 0
pub const water_stone = 1
pub const ankh_stone = 2
pub const eye_stone = 3
pub const stake_1 = 4
pub const stake_2 = 5

// Two fields of 6 by 8 knots, side by side. Landmarks 4 and 5 are lost.
//
//     0 - 1 - 2
//     |   |   |
//     3 - 4 - 5
pub fn two_fields() -> Estate {
  var record = Record([at(2.0, 1.0), at(8.0, 1.0), at(14.0, 1.0), at(2.0, 9.0)])
  for (spot, lengths) in [
    (at(8.0, 9.0), [(0, 10), (1, 8), (3, 6)]),
    (at(14.0, 9.0), [(4, 6), (2, 8), (1, 10)]),
  ] {
    clues =
      lengths.map(((from, knots)) => Clue { from, origin: record.landmarks[from].spot, knots })
    expect record.add(Landmark { spot, clues })
  }

  Estate { record, fields: [Field { corners: [0, 1, 4, 3] }, Field { corners: [1, 2, 5, 4] }] }
}

// The floods that a new player gets in the first village and the last.
pub const abu_flood = Flood { village: :abu, number: 3 }
pub const iunu_flood = Flood { village: :iunu, number: 3 }

pub fn true_spots(estate: Estate) -> List<Spot> { estate.record.landmarks.map(mark => mark.spot) }

pub fn stones_of(estate: Estate) -> List<Spot> { true_spots(estate)[..estate.record.stone_count] }

pub fn lost_corners(estate: Estate) -> List<Landmark> {
  estate.record.landmarks[estate.record.stone_count..]
}

// Stakes for Iunu's first flood. Each is on its corner but for these, which are numbered from 1.
pub fn iunu_stakes(slips: [(Int, Spot)]) -> List<Spot> {
  var stakes = lost_corners(iunu_flood.estate()).map(corner => corner.spot)
  for (stake, spot) in slips { stakes[stake - 1] = spot }
  stakes
}

// Abu's first flood, with stake 1 at (5, 14) after 12 seconds, and stake 2 as given.
pub fn abu_finish(x: F64, y: F64, seconds: Int) -> Finish {
  stakes = [Stake { spot: at(5.0, 14.0), seconds: 12 }, Stake { spot: at(x, y), seconds }]
  Finish(abu_flood.estate(), stakes)
}

// Reads the link in an address, as the page does.
pub fn follow(address: Str) -> Link? {
  query = try address.cut('?').1
  link.read(url.find_param(query, "flood"), url.find_param(query, "rival"))
}
