// How her survey compares with a rival's, while she works and once she's judged.
import ./finish { Finish }
import ./progress { Score }
import ./survey { Seconds }

// All that she's told of the rival until she calls the farmers. It has no place in it.
pub data Race { score: Score, clock: Seconds, stakes_in: Size, lead: Lead? }

// Her latest standing stake, numbered from 1, went in this many seconds before the rival's of that
// number. It's negative if she was behind.
pub data Lead { stake: Size, seconds: Int }

pub fn Race.new(rival: Finish, her_times: [Seconds], clock: Seconds) -> Race {
  require her_times.size <= rival.stakes.size

  latest = her_times.size
  Race {
    score: rival.score,
    clock,
    stakes_in: rival.stakes.count(stake => stake.seconds <= clock),
    lead: her_times.last()
      .map(hers => Lead { stake: latest, seconds: rival.stakes[latest - 1].seconds - hers }),
  }
}

// What a challenge is decided on, in order.
pub type Count = scarabs | time | ground
pub type Outcome = won(Count) | lost(Count) | drawn

pub fn outcome(hers: Finish, rival: Finish) -> Outcome {
  margins = [
    (Count.scarabs, hers.score.scarabs - rival.score.scarabs),
    (Count.time, rival.score.seconds - hers.score.seconds),
    (Count.ground, rival.verdict.total_lost() - hers.verdict.total_lost()),
  ]
  (count, margin) = margins.first_where(pair => pair.1 != 0) else return :drawn
  if margin > 0 { :won(count) } else { :lost(count) }
}
