import icons { Icon }
import widgets/dialog
import widgets/tooltips
import ./bests
import ./frames  // Importing it starts its loop.
import ./game
import ./progress { Progress }
import ./sound
import ./steering
import ./travel
import ./views/board { Board }
import ./views/challenge { Challenge }
import ./views/dock { Dock }
import ./views/friendly { Friendly }
import ./views/hearings { Hearings, Legend }
import ./views/help { Help }
import ./views/scroll { Scroll }
import ./views/sundial { Sundial }
import ./views/villages { Onward, Villages }
import ./views/welcome { Welcome }

// A friendly never changes a saved best, since save_best can't be called during one.
claim never uses Progress.add except [bests.save_best]

view Page() {
  <div class="game light" on.keydown={press(event)} on.keyup={steering.release_key(event)}>
    <header>
      <h1>"Rope Runner " <span>"of the Nile"</span></h1>
      <Villages/>
      <SoundSwitch/>
    </header>
    <main>
      // Someone who presses the demonstration wants to play.
      <div
        class="stage"
        role="presentation"
        on.click={if game.phase == :watching { travel.visit_next_village() }}
      >
        <Board/>
        <Dock/>
        if game.phase is :judged(_) { <Legend has_rival={game.rival is not none}/> }
      </div>
    </main>
    <aside>
      match game.phase {
        :watching => <Welcome/>
        :surveying => {
          <Scroll survey={game.survey}/>
          if game.is_friendly { <Friendly race={game.race_so_far}/> }
          <Sundial seconds={game.seconds_taken} daylight={game.village.daylight}/>
          <Help village={game.village}/>
        }
        :judged(finish) => {
          <Hearings
            finish={finish}
            rival={game.rival}
            flood={game.current_flood}
            is_friendly={game.is_friendly}
          />
          <Challenge finish={finish}/>
          <Onward/>
        }
      }
    </aside>
    <dialog.ConfirmDialog/>
    <tooltips.Tooltips/>
  </div>
}

// A click leaves the focus where it was, so that Space goes on working the rope.
view SoundSwitch() {
  <button
    class="plain sound"
    aria-label="Sound"
    data-tip="Sound"
    aria-pressed={sound.is_on}
    on.mousedown={event.prevent_default()}
    on.click={sound.toggle()}
  >
    <Icon name={if sound.is_on { icons.volume_2 } else { icons.volume_x }}/>
  </button>
}

fn press(event: KeyEvent) {
  if game.phase != :surveying or event.ctrl or event.meta or event.alt { return }
  steering.hold_key(event)

  // Someone who has tabbed to a button needs these two keys to press it.
  if event.key is " " | "Enter" and not Window.find("button:focus", "id").is_empty() { return }
  match steering.key_name(event) {
    "Space" => if not event.repeat { game.work_rope() }
    "Enter" | "NumpadEnter" | "KeyF" => if not event.repeat { game.stake_or_finish() }
    "KeyZ" => if not event.repeat { game.pull_stake() }
    "KeyX" => if not event.repeat { game.put_back() }
    "KeyQ" => game.pay_out(-1)
    "KeyE" => game.pay_out(1)
    else => return
  }

  event.prevent_default()
}
