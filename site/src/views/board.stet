// The map, on which the game is played.
import page
import ../game
import ../steering
import ./closeup { Closeup }
import ./drawing { pointed_at, stand_at, view_box }
import ./fields { Fields, Villagers }
import ./marks { Boundaries, Grooves, KnottedRope, Reach, Tag }
import ./posts { Post }
import ./scenery { Scenery }
import ./surveyor { Surveyor, Wake }
import ./wildlife { Hippos, Pools }

// The whole map has to fit on a phone, so what stands on it is drawn larger there.
var figure_scale = 1.0

pub view Board() {
  task measure {
    await page.watch_rect("#map", box => if box is some(map) {
      @figure_scale = if map.width <= 560.0 { 1.5 } else { 1.0 }
    })
  }

  <div class="frame" inert={game.phase != :surveying}>
    <Scenery/>
    <div class="dusk" class.fallen={game.seconds_taken >= game.village.daylight}></div>
    <svg
      id="map"
      viewBox={view_box}
      role="application"
      aria-label="The flooded fields"
      tabindex="0"
      style.--figure-scale="{@figure_scale}"
      on.pointerdown={press(event)}
      on.pointermove={steering.drag(event.id, pointed_at(event))}
      on.pointerup={steering.lift(event.id)}
      on.pointercancel={steering.lift(event.id)}
    >
      if game.shown_verdict is some(verdict) {
        <Grooves survey={game.survey}/>
        <Fields verdict={verdict} rival={game.rival}/>
        <g class="villagers"><Villagers verdict={verdict}/></g>
        // The posts come last, so that no face or label can hide a stake.
        <Posts/>
      } else {
        <Pools pools={game.survey.estate.hazards.pools}/>
        <Boundaries survey={game.survey}/>
        if game.survey.runner.ring() is some(ring) { <Reach ring={ring}/> }
        <Wake pose={game.pose}/>
        <Grooves survey={game.survey}/>
        <Hippos hazards={game.survey.estate.hazards} seconds={game.survey.clock.since_first_move}/>
        <Posts/>
        <RopeRunner/>
      }
    </svg>
    <Closeup survey={game.survey}/>
  </div>
}

fn press(event: PointerEvent) {
  if event.button != 0 { return }
  if event.target_is_self { game.cancel_errand() }
  steering.press(event.id, pointed_at(event))
}

view Posts() {
  live measures = game.survey.measures()

  for post, spot in game.survey.posts.spots key post {
    <g
      class="post post-{post}"
      transform={stand_at(spot.position())}
      on.pointerdown={if event.button == 0 { game.send_to(post) }}
    >
      <g class="figure">
        <circle class="halo" cy="-15" r="27"/>
        <Post post={post} stone_count={game.survey.estate.record.stone_count}/>
        if @measures.find_where(measure => measure.post == post) is some(index) {
          <Tag
            class="distance measure-{index}"
            number={@measures[index].knots}
            height={if spot.position().y < 1.7 { -20 } else { 50 }}
          />
        }
      </g>
    </g>
  }
}

view RopeRunner() {
  live feet = game.survey.runner.position()

  if game.held_rope is some(rope) {
    <KnottedRope rope={rope} feet={@feet} hands={@feet + game.pose.hands() * @figure_scale}/>
    <g transform={stand_at(@feet)}>
      // At the top of the map there's no room over her head.
      <g class="figure">
        <Tag
          class="count"
          class.locked={rope.is_locked}
          number={rope.knots}
          height={if @feet.y < 2.8 { -22 } else { 72 }}
        />
      </g>
    </g>
  }
  <Surveyor position={@feet} pose={game.pose}/>
}
