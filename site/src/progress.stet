// The player's best survey of each village, which the browser keeps.
import json { Json }
import ./verdict { Scarabs }
import ./village { Village }

pub data Score { scarabs: Scarabs, seconds: Size }
pub Score is Json

// Haste counts for nothing unless the survey is also a true one.
pub fn Score.earns_sun(self, village: Village) -> Bool {
  @scarabs == 3 and @seconds < village.daylight
}

pub data Progress { bests: Map<Text, Score> = Map() }
pub Progress is Json

pub fn Progress.best(self, village: Village) -> Score? { @bests.get(village.name) }

pub fn Progress.add(edit self, village: Village, score: Score) {
  // A scarab that has been earned is never taken away.
  claim every name, before in old @bests {
    @bests.get(name) is some(after) and after.scarabs >= before.scarabs
  }

  if @best(village) is some(best)
      and (best.scarabs, score.seconds) >= (score.scarabs, best.seconds) {
    return
  }

  @bests[village.name] = score
}

pub fn Progress.next_village(self) -> Village {
  Village.all.first_where(village => (@best(village)?.scarabs else 0) == 0) else :abu
}

test "more scarabs beat a quicker time, which only settles a tie" {
  var progress = Progress {}
  for (scarabs, seconds) in [(1, 10), (2, 90), (2, 60), (2, 70), (0, 5)] {
    progress.add(:abu, Score { scarabs, seconds })
  }

  expect progress.best(:abu) == Score { scarabs: 2, seconds: 60 }
  expect progress.next_village() == :nekhen
}
