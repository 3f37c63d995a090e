// The papyrus after a survey, with what everyone has to say about it.
import ../finish { Finish }
import ../flood { Flood }
import ../progress { Score }
import ../verdict { Hearing, Scarabs, Verdict }
import ../village { Village }
import ./awards { Awards }
import ./figures { clock_time, from_tenths }
import ./friendly { Winner }
import ./misses { Misses }
import ./people { Face, name_of, saying }

table headline(scarabs: Scarabs) -> Str {
  3    => "Ma'at is restored"
  2    => "A fair survey"
  1    => "Muttering on the dike"
  else => "Uproar in the village"
}

pub view Hearings(finish: Finish, rival: Finish?, flood: Flood, is_friendly: Bool) {
  <Heading verdict={finish.verdict} score={finish.score} village={flood.village}/>
  <p class="flood">
    "{flood.village.title}, flood {flood.number}"
    if is_friendly { ", a friendly" }
  </p>
  <div class="findings">
    if rival is some(against) { <Winner hers={finish} rival={against}/> }
    <ul>
      for i, hearing in finish.verdict.hearings key i { <Speech hearing={hearing}/> }
    </ul>
    <Misses hers={finish} rival={rival}/>
  </div>
}

view Heading(verdict: Verdict, score: Score, village: Village) {
  live shortfall = verdict.shortfall()

  <hgroup tabindex="-1" autofocus>
    <Awards score={score} village={village}/>
    <h2>{headline(verdict.scarabs())}</h2>
    <p class="total">
      "{from_tenths(verdict.total_lost())} square knots lost in all."
      if @shortfall.allowance is some(most) {
        " The next scarab takes {from_tenths(most)} or less."
      }
      if @shortfall.objector is some(objector) {
        mood = objector.mood
        if @shortfall.allowance is none { " For the next scarab," } else { " Also," }
        " nobody may be {mood.name}. {name_of(objector.person)} is {mood.name}, and lost the most."
      }
    </p>
    <p class="time">
      "It took {clock_time(score.seconds)}."
      if score.earns_sun(village) {
        " You beat the sun!"
      } else if score.scarabs == 3 {
        " Beat {clock_time(village.daylight)} for the sun."
      }
    </p>
  </hgroup>
}

view Speech(hearing: Hearing) {
  live complaint = hearing.complaint

  <li>
    <svg viewBox="-25 -25 50 50" aria-hidden="true">
      <Face person={hearing.person} mood={@complaint.mood}/>
    </svg>
    <div>
      <strong class="mood">"{name_of(hearing.person)} is {@complaint.mood.name}"</strong>
      <q>{saying(hearing.person, @complaint.mood)}</q>
      <small class="areas">
        "Lost {from_tenths(@complaint.lost)}, gained {from_tenths(@complaint.gained)}"
      </small>
    </div>
  </li>
}

pub view Legend(has_rival: Bool) {
  <p class="legend">
    <span class="true">"The true fields"</span>
    <span class="staked">"Your boundaries"</span>
    if has_rival { <span class="rival">"The rival's boundaries"</span> }
    <span class="lost">"Ground lost"</span>
  </p>
}
