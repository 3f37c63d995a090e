// What the papyrus says during a friendly, and of who won a challenge.
import ../finish { Finish }
import ../progress { Score }
import ../race { Lead, Outcome, Race, outcome }
import ../verdict { Scarabs }
import ./figures { clock_time, from_tenths }

table scarab_words(scarabs: Scarabs) -> Str {
  3    => "three scarabs"
  2    => "two scarabs"
  1    => "one scarab"
  else => "no scarabs"
}

fn score_words(score: Score) -> Text {
  "{scarab_words(score.scarabs)} in {clock_time(score.seconds)}"
}

pub view Friendly(race: Race?) {
  <section class="friendly">
    if race is some(now) {
      <p>
        <strong>"A friendly"</strong>
        " against {score_words(now.score)}."
      </p>
      <p>
        "By {clock_time(now.clock)} the rival had {now.stakes_in.with_noun("stake", "stakes")} in."
      </p>
      <p role="status">
        if now.lead is some(lead) { {lead_words(lead)} }
      </p>
    } else {
      <p><strong>"A friendly"</strong> ", which won't change your best."</p>
    }
  </section>
}

fn lead_words(lead: Lead) -> Text {
  gap = lead.seconds.abs().with_noun("second", "seconds")
  place = if lead.seconds > 0 {
    "{gap} ahead"
  } else if lead.seconds < 0 {
    "{gap} behind"
  } else {
    "level"
  }

  "Your stake {lead.stake} was {place}."
}

table outcome_words(ending: Outcome) -> Str {
  :won(:scarabs)  => "You win on scarabs."
  :won(:time)     => "You win on time."
  :won(:ground)   => "You win on ground lost."
  :lost(:scarabs) => "The rival wins on scarabs."
  :lost(:time)    => "The rival wins on time."
  :lost(:ground)  => "The rival wins on ground lost."
  :drawn          => "It's a draw."
}

pub view Winner(hers: Finish, rival: Finish) {
  <section class="friendly">
    <strong class="winner">{outcome_words(outcome(hers, rival))}</strong>
    <p>
      "The rival earned {score_words(rival.score)}, with {from_tenths(rival.verdict.total_lost())} lost."
    </p>
  </section>
}
