// The player's best survey of each village, which the browser keeps.
import json { Json }
import ./flood { Flood }
import ./verdict { Scarabs }
import ./village { Village }

pub data Score { scarabs: Scarabs, seconds: Size }
pub Score is Json

// Haste counts for nothing unless the survey is also a true one.
pub fn Score.earns_sun(self, village: Village) -> Bool {
  @scarabs == 3 and @seconds < village.daylight
}

pub data Progress { bests: Map<Text, Score> = Map() }
pub Progress is Json

pub fn Progress.best(self, village: Village) -> Score? { @bests.get(village.name) }

pub fn Progress.add(edit self, village: Village, score: Score) {
  // A scarab that has been earned is never taken away.
  claim every name, before in old @bests {
    @bests.get(name) is some(after) and after.scarabs >= before.scarabs
  }

  // Nor is a sun, whether it was earned before or by this survey.
  claim every place: Village {
    if (old @best(place)) is some(before) and before.earns_sun(place) {
      @best(place) is some(after) and after.earns_sun(place)
    }
  }

  claim if score.earns_sun(village) { @best(village) is some(after) and after.earns_sun(village) }

  // The village keeps the better of the two surveys, time and all, and no other village changes.
  claim @bests.get(village.name) == match (old @bests).get(village.name) {
    some(before) if not beats(score, before) => before
    else => score
  }

  claim every name: Text {
    if name != village.name { @bests.get(name) == (old @bests).get(name) }
  }

  if @best(village) is some(best)
      and (best.scarabs, score.seconds) >= (score.scarabs, best.seconds) {
    return
  }

  @bests[village.name] = score
}

spec fn beats(one: Score, other: Score) -> Bool {
  one.scarabs > other.scarabs or (one.scarabs == other.scarabs and one.seconds < other.seconds)
}

pub fn Progress.next_village(self) -> Village {
  Village.all.first_where(village => (@best(village)?.scarabs else 0) == 0) else :abu
}

// The villages whose first flood has had a verdict in a friendly. It's saved apart from the bests,
// so that a friendly never writes to those.
pub data Revealed { villages: List<Text> = [] }
pub Revealed is Json

pub fn Revealed.has(self, village: Village) -> Bool { @villages.has(village.name) }

pub fn Revealed.add(edit self, judged: Flood) {
  // Only a village's first flood counts, and none is ever forgotten.
  claim every place: Village {
    @has(place)
      == (old @has(place) or judged == Flood { village: place, number: place.first_number })
  }

  if judged == Flood.first(judged.village) and not @has(judged.village) {
    @villages.push(judged.village.name)
  }
}

test "the sun takes three scarabs, and the last second of daylight is in time" {
  expect [(3, 74), (3, 75), (2, 1)].map(
    ((scarabs, seconds)) => Score { scarabs, seconds }.earns_sun(:abu)
  ) == [true, false, false]
  expect Score { scarabs: 3, seconds: 269 }.earns_sun(:iunu)
}

test "more scarabs beat a quicker time, which only settles a tie" {
  var progress = Progress {}
  for (scarabs, seconds) in [(1, 10), (2, 90), (2, 60), (2, 70), (0, 5)] {
    progress.add(:abu, Score { scarabs, seconds })
  }

  expect progress.best(:abu) == Score { scarabs: 2, seconds: 60 }
  expect progress.next_village() == :nekhen
}
