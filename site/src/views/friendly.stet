// What the papyrus says during a friendly.
import ../race { Lead, Race }
import ../verdict { Scarabs }
import ./sundial { clock_time }

pub table scarab_words(scarabs: Scarabs) -> Str {
  3    => "three scarabs"
  2    => "two scarabs"
  1    => "one scarab"
  else => "no scarabs"
}

pub view Friendly(race: Race?) {
  <section class="friendly">
    if race is some(now) {
      <p>
        <strong>"A friendly"</strong>
        " against {scarab_words(now.score.scarabs)} in {clock_time(now.score.seconds)}."
      </p>
      <p>
        "By {clock_time(now.clock)} the rival had {now.stakes_in.with_noun("stake", "stakes")} in."
      </p>
      <p role="status">
        if now.lead is some(lead) { {lead_words(lead)} }
      </p>
    } else {
      <p><strong>"A friendly"</strong> ", which won't change your best."</p>
    }
  </section>
}

fn lead_words(lead: Lead) -> Text {
  gap = lead.seconds.abs().with_noun("second", "seconds")
  place = if lead.seconds > 0 {
    "{gap} ahead"
  } else if lead.seconds < 0 {
    "{gap} behind"
  } else {
    "level"
  }

  "Your stake {lead.stake} was {place}."
}
