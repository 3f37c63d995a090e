// The controls under the map.
import icons { Icon }
import ../game
import ../rope { longest }
import ../steering

pub view Dock() {
  live stake_label = if game.survey.is_complete() { "Call farmers" } else { "Drop stake" }
  live rope_label = match game.held_rope {
    none => "Hook"
    some(rope) => if rope.is_locked { "Let go" } else { "Lock" }
  }

  // The verdict only hides the controls. One that was removed in mid-touch couldn't stop that
  // touch's click, which would land on whatever took its place.
  <div class="dock" inert={game.phase == :watching} hidden={game.phase is :judged(_)}>
    <Control
      class="work"
      aria-label={@rope_label}
      disabled={game.held_rope is none and game.survey.post_in_reach() is none}
      on.use={game.work_rope()}
    >
      {@rope_label} <kbd>"Space"</kbd>
    </Control>
    <Gauge/>
    <Control
      class="drop"
      aria-label={@stake_label}
      disabled={not (game.survey.can_stake() or game.survey.is_complete())}
      on.use={game.stake_or_finish()}
    >
      {@stake_label} <kbd>"Enter"</kbd>
    </Control>
    <Control
      class="pull"
      aria-label="Pull up the last stake"
      data-tip="Pull up the last stake"
      data-tip-keys="Z"
      disabled={game.survey.stake_count() == 0}
      on.use={game.pull_stake()}
    >
      <Icon name={icons.undo_2}/>
    </Control>
    <Control
      class="back"
      aria-label="Put the stake back"
      data-tip="Put the stake back"
      data-tip-keys="X"
      disabled={game.survey.posts.pulled.is_empty()}
      on.use={game.put_back()}
    >
      <Icon name={icons.redo_2}/>
    </Control>
  </div>
}

// The whole rope, laid out straight. It shows how much is paid out, and locks at the knot pressed.
view Gauge() {
  live paid_out = game.held_rope?.knots else 0
  live measures = game.survey.measures()
  live hooked = @measures.find_where(measure => measure.post == game.survey.hooked_post())

  <div class="gauge measure-{@hooked else 0}" role="group" aria-label="The rope">
    for knots in 1..=longest {
      <Control
        class="knot"
        class.out={knots <= @paid_out}
        class.recorded={@hooked is some(index) and @measures[index].knots == knots}
        aria-label="Lock at knot {knots}"
        aria-pressed={knots == @paid_out and game.held_rope?.is_locked == true}
        disabled={game.held_rope is none}
        on.use={game.lock_at(knots)}
      >
        <span>"{knots}"</span>
      </Control>
    }
  </div>
}

// A button that leaves the focus alone, so that Space and Enter go on working the rope. A browser
// sends no click while two fingers are down, so this answers every finger and stylus itself. It
// answers at once while she's being steered, and otherwise when the pointer lifts, since that may
// be about to scroll.
view Control(children: view(), on.use, ...button) {
  var waiting_pointer: Int? = none

  // Stopping a touch's end stops its click, but a stylus that sends no touches still clicks.
  var is_answered = false

  fn answer() {
    @is_answered = true
    on.use()
  }

  fn press(event: PointerEvent) {
    @is_answered = false
    if not (event.touch or event.pen) or event.button != 0 { return }

    // If the answer disables the button, it gets no mousedown at which to keep the focus still.
    event.prevent_default()
    @waiting_pointer = if steering.is_pressed { none } else { event.id }
    if steering.is_pressed { answer() }
  }

  fn lift(pointer: Int, counts: Bool) {
    if @waiting_pointer != pointer { return }
    @waiting_pointer = none
    if counts { answer() }
  }

  <button
    type="button"
    on.mousedown={event.prevent_default()}
    on.pointerdown={press(event)}
    on.pointerup={lift(event.id, is_over(event))}
    on.pointercancel={lift(event.id, false)}
    on.pointerleave={lift(event.id, false)}
    on.touchend={event.prevent_default()}
    on.click={if is_from_key(event) or not @is_answered { on.use() }}
    ...
  >
    children()
  </button>
}

fn is_from_key(click: PointerEvent) -> Bool { click.click_count == 0 }

fn is_over(event: PointerEvent) -> Bool {
  0.0 <= event.x <= event.width and 0.0 <= event.y <= event.height
}
