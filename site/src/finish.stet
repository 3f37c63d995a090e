// A finished survey, as it's judged. That goes by the land and the stakes alone.
import ./flood { Estate }
import ./land { Spot, knot, squared_gap }
import ./posts { Stake }
import ./progress { Score }
import ./verdict { Verdict }

pub type Finish {
  pub readonly stakes: List<Stake>,
  pub readonly verdict: Verdict,
  pub readonly score: Score,

  // How far each stake is from its true corner, in tenths of a knot.
  pub readonly misses: List<Int>,
}

pub fn Finish.new(estate: Estate, stakes: [Stake]) -> Finish {
  require stakes.size == estate.record.corner_count() and stakes.size > 0
  spec record = estate.record
  claim result.stakes == stakes and result.misses.size == stakes.size
  claim result.score.scarabs == result.verdict.scarabs()
  claim result.score.seconds == stakes[stakes.size - 1].seconds

  // Each stake is measured from its own corner.
  claim every i, stake in stakes {
    is_nearest_tenth(result.misses[i], stake.spot, record.landmarks[record.stone_count + i].spot)
  }

  stones = estate.record.landmarks[..estate.record.stone_count]
  corners = estate.record.landmarks[estate.record.stone_count..]
  verdict = Verdict(estate, stones.map(stone => stone.spot) + stakes.map(stake => stake.spot))
  Finish {
    stakes,
    score: Score { scarabs: verdict.scarabs(), seconds: stakes[stakes.size - 1].seconds },
    misses: List.filled_by(stakes.size, i => tenths_between(stakes[i].spot, corners[i].spot)),
    verdict,
  }
}

// A tenth of a knot is 1000 units, and a half goes up.
spec fn is_nearest_tenth(tenths: Int, one: Spot, other: Spot) -> Bool {
  (least, most) = (max(1000 * tenths - 500, 0), 1000 * tenths + 500)
  tenths >= 0 and least * least <= squared_gap(one, other) < most * most
}

fn tenths_between(one: Spot, other: Spot) -> Int {
  claim is_nearest_tenth(result, one, other)

  (one.squared_distance(other).isqrt() + knot / 20) / (knot / 10)
}
