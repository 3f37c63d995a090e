// How her survey compares with a rival's, while she works and once she's judged.
import ./finish { Finish }
import ./progress { Score }
import ./stopwatch { Seconds }

// All that she's told of the rival until she calls the farmers. It has no place in it.
pub data Race { score: Score, clock: Seconds, stakes_in: Size, lead: Lead? }

// Her latest standing stake, numbered from 1, went in this many seconds before the rival's of that
// number. It's negative if she was behind.
pub data Lead { stake: Size, seconds: Int }

pub fn Race.new(rival: Finish, her_times: [Seconds], clock: Seconds) -> Race {
  require her_times.size <= rival.stakes.size
  claim result.score == rival.score and result.clock == clock
  claim result.stakes_in == rival.stakes.count(stake => stake.seconds <= clock)
  claim (result.lead is none) == her_times.is_empty()
  claim if result.lead is some(lead) {
    lead.stake == her_times.size
      and her_times[lead.stake - 1] + lead.seconds == rival.stakes[lead.stake - 1].seconds
  }

  latest = her_times.size
  Race {
    score: rival.score,
    clock,
    stakes_in: rival.stakes.count(stake => stake.seconds <= clock),
    lead: her_times.last()
      .map(hers => Lead { stake: latest, seconds: rival.stakes[latest - 1].seconds - hers }),
  }
}

// Two rivals with the same score and times make the same race, wherever their stakes are.
pub proof fn hides_places(one: Finish, other: Finish, her_times: [Seconds], clock: Seconds) {
  require her_times.size <= one.stakes.size and one.score == other.score
  require one.stakes.map(stake => stake.seconds) == other.stakes.map(stake => stake.seconds)
  claim Race(one, her_times, clock) == Race(other, her_times, clock)
}

// What a challenge is decided on, in order.
pub type Count = scarabs | time | ground
pub type Outcome = won(Count) | lost(Count) | drawn

pub fn outcome(hers: Finish, rival: Finish) -> Outcome {
  claim every count: Count {
    (result == :won(count)) == wins_on(count, hers, rival)
      and (result == :lost(count)) == wins_on(count, rival, hers)
  }

  // A survey never beats one that was no worse in any way, so a copy of a link can only draw.
  claim if hers.score.scarabs <= rival.score.scarabs
      and hers.score.seconds >= rival.score.seconds
      and hers.verdict.total_lost() >= rival.verdict.total_lost() {
    result is not :won(_)
  }

  margins = [
    (Count.scarabs, hers.score.scarabs - rival.score.scarabs),
    (Count.time, rival.score.seconds - hers.score.seconds),
    (Count.ground, rival.verdict.total_lost() - hers.verdict.total_lost()),
  ]
  (count, margin) = margins.first_where(pair => pair.1 != 0) else return :drawn
  if margin > 0 { :won(count) } else { :lost(count) }
}

spec fn wins_on(count: Count, one: Finish, other: Finish) -> Bool {
  match count {
    :scarabs => one.score.scarabs > other.score.scarabs
    :time => one.score.scarabs == other.score.scarabs and one.score.seconds < other.score.seconds
    :ground => one.score == other.score and one.verdict.total_lost() < other.verdict.total_lost()
  }
}
