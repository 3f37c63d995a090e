// The papyrus beside the map, with the next corner's distances and the scribe's advice.
import icons { Icon }
import ../advice { Advice, advise }
import ../survey { Measure, Survey }
import ./posts { Post, name_of }

pub view Scroll(survey: Survey) {
  live corners = survey.estate.record.corner_count()

  <hgroup>
    <h2>
      if survey.is_complete() {
        "Every corner is staked"
      } else {
        "Corner {survey.stake_count() + 1} of {@corners}"
      }
    </h2>
    if not survey.is_complete() { <p>"By the record, it stood"</p> }
  </hgroup>
  if not survey.is_complete() { <Measures survey={survey}/> }
  <p class="advice" role="status">{words_for(advise(survey), survey.estate.record.stone_count)}</p>
}

pub view Measures(survey: Survey) {
  <ul class="measures">
    for index, measure in survey.measures() {
      <Line class="measure-{index}" survey={survey} measure={measure}/>
    }
  </ul>
}

view Line(survey: Survey, measure: Measure, ...li) {
  live stone_count = survey.estate.record.stone_count
  live is_hooked = survey.hooked_post() == measure.post

  <li class.hooked={@is_hooked} ...>
    <svg class="emblem" viewBox="-22 -40 50 52" aria-hidden="true">
      <Post post={measure.post} stone_count={@stone_count}/>
    </svg>
    <span>
      <strong>"{measure.knots} knots"</strong> " from {name_of(measure.post, @stone_count)}"
    </span>
    if @is_hooked { <Icon name={icons.lasso}/> }
  </li>
}

fn words_for(advice: Advice, stone_count: Size) -> Text {
  match advice {
    :hook(measure) => "Hook the rope on {name_of(measure.post, stone_count)}. Press it on the map, and she'll run there."
    :lock(measure) =>
      "Run outward and lock the rope at {measure.knots} knots, or press that knot under the map."
    :swing =>
      "Lean out and swing! Press outside the dotted ring, and drag round it to carve an arc."
    :carve_further => "The arcs don't all meet yet. Carve further along them."
    :stake => "The arcs meet! Put her feet on the spot, and drop a stake."
    :pull_stake => "These distances don't agree anywhere, so an earlier stake is off. Pull it up, or make your best guess."
    :call_farmers => "The farmers are waiting on the dike. There's still time to pull up a stake."
  }
}
