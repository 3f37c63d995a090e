// The papyrus on the first screen, while the master surveyor works on the map.
import ../address
import ../game
import ../travel
import ./scroll { Measures }

pub view Welcome() {
  <hgroup>
    <h2>"The flood took the fields"</h2>
    <p>"It left a few stones, and a record of how far each corner stood from them."</p>
  </hgroup>
  <ol>
    <li><strong>"Hook"</strong> " your rope on a stone."</li>
    <li><strong>"Lock"</strong> " it at the recorded knot."</li>
    <li><strong>"Swing"</strong> " out and carve an arc."</li>
    <li><strong>"Stake"</strong> " the spot where arcs cross."</li>
  </ol>
  <button class="primary" autofocus on.click={travel.visit_next_village()}>"Take the rope"</button>
  if address.is_link_damaged {
    <p class="damaged" role="alert">"That link is damaged, so its survey can't be opened."</p>
  }
  if not game.survey.is_complete() {
    <section>
      <p>"Watch the master find a corner:"</p>
      <Measures survey={game.survey}/>
    </section>
  }
}
