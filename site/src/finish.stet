// A finished survey, as it's judged. That goes by the land and the stakes alone.
import ./flood { Estate }
import ./land { Spot, knot }
import ./progress { Score }
import ./survey { Stake }
import ./verdict { Verdict }

pub type Finish {
  pub readonly stakes: List<Stake>,
  pub readonly verdict: Verdict,
  pub readonly score: Score,

  // How far each stake is from its true corner, in tenths of a knot.
  pub readonly misses: List<Int>,
}

pub fn Finish.new(estate: Estate, stakes: [Stake]) -> Finish {
  require stakes.size == estate.record.corner_count() and stakes.size > 0

  stones = estate.record.landmarks[..estate.record.stone_count]
  corners = estate.record.landmarks[estate.record.stone_count..]
  verdict = Verdict(estate, stones.map(stone => stone.spot) + stakes.map(stake => stake.spot))
  Finish {
    stakes,
    score: Score { scarabs: verdict.scarabs(), seconds: stakes[stakes.size - 1].seconds },
    misses: List.filled_by(stakes.size, i => tenths_between(stakes[i].spot, corners[i].spot)),
    verdict,
  }
}

fn tenths_between(one: Spot, other: Spot) -> Int {
  (one.squared_distance(other).isqrt() + knot / 20) / (knot / 10)
}
