import widgets/tooltips
import ./game
import ./steering
import ./views/board { Board }
import ./views/dock { Dock }
import ./views/help { Help }
import ./views/scroll { Scroll }

view Page() {
  <div class="game light" on.keydown={press(event)} on.keyup={steering.release_key(event)}>
    <header>
      <h1>"Rope Runner " <span>"of the Nile"</span></h1>
    </header>
    <main><Board/><Dock/></main>
    <aside><Scroll survey={game.survey}/><Help/></aside>
    <tooltips.Tooltips/>
  </div>
}

fn press(event: KeyEvent) {
  if event.ctrl or event.meta or event.alt { return }
  steering.hold_key(event)

  // Someone who has tabbed to a button needs these two keys to press it.
  if event.key is " " | "Enter" and not Window.find("button:focus", "id").is_empty() { return }
  match event.code {
    "Space" => if not event.repeat { game.work_rope() }
    "Enter" | "NumpadEnter" | "KeyF" => if not event.repeat { game.drop_stake() }
    "KeyZ" => if not event.repeat { game.pull_stake() }
    "KeyQ" => game.pay_out(-1)
    "KeyE" => game.pay_out(1)
    else => return
  }

  event.prevent_default()
}
