import url
import ./finish { Finish }
import ./flood { Estate, Field }
import ./land { Spot }
import ./link { Link }
import ./posts { Stake }
import ./record { Clue, Landmark, Record }
import ./vector { Vector }

// The spot that's this many knots east and south of the land's corner.
pub fn at(x: F64, y: F64) -> Spot { Spot.nearest(Vector { x, y }) }

// Two fields of 6 by 8 knots, side by side. Landmarks 4 and 5 are lost.
//
//     0 - 1 - 2
//     |   |   |
//     3 - 4 - 5
pub fn two_fields() -> Estate {
  var record = Record([at(2.0, 1.0), at(8.0, 1.0), at(14.0, 1.0), at(2.0, 9.0)])
  for (spot, lengths) in [
    (at(8.0, 9.0), [(0, 10), (1, 8), (3, 6)]),
    (at(14.0, 9.0), [(4, 6), (2, 8), (1, 10)]),
  ] {
    clues =
      lengths.map(((from, knots)) => Clue { from, origin: record.landmarks[from].spot, knots })
    expect record.add(Landmark { spot, clues })
  }

  Estate { record, fields: [Field { corners: [0, 1, 4, 3] }, Field { corners: [1, 2, 5, 4] }] }
}

// Abu's first flood, with stake 1 at (5, 14) after 12 seconds, and stake 2 as given.
pub fn abu_finish(x: F64, y: F64, seconds: Int) -> Finish {
  stakes = [Stake { spot: at(5.0, 14.0), seconds: 12 }, Stake { spot: at(x, y), seconds }]
  Finish(flood.recede(:abu, 3), stakes)
}

// Reads the link in an address, as the page does.
pub fn follow(address: Str) -> Link? {
  query = try address.cut('?').1
  link.read(url.find_param(query, "flood"), url.find_param(query, "rival"))
}
