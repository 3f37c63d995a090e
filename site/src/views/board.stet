// The map, on which the game is played.
import ../game
import ../steering
import ./drawing { pointed_at, stand_at, view_box }
import ./posts { Post }
import ./scenery { Scenery }
import ./surveyor { Surveyor, Wake }

pub view Board() {
  <div class="frame">
    <Scenery/>
    <svg
      id="map"
      viewBox={view_box}
      role="application"
      aria-label="The flooded fields"
      tabindex="0"
      on.pointerdown={press(event)}
      on.pointermove={if steering.pointer is not none { steering.point_to(pointed_at(event)) }}
      on.pointerup={steering.point_to(none)}
      on.pointercancel={steering.point_to(none)}
    >
      <Wake pose={game.pose}/>
      <Posts/>
      <Surveyor position={game.survey.runner.position()} pose={game.pose}/>
    </svg>
  </div>
}

fn press(event: PointerEvent) {
  if event.button != 0 { return }
  steering.point_to(pointed_at(event))
}

view Posts() {
  for post, spot in game.survey.posts key post {
    <g class="post" transform={stand_at(spot.position())}>
      <g class="figure"><Post post={post} stone_count={game.survey.estate.record.stone_count}/></g>
    </g>
  }
}
