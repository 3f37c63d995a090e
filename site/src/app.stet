import ./steering
import ./views/board { Board }

view Page() {
  <div class="game light" on.keydown={press(event)} on.keyup={steering.release_key(event)}>
    <header>
      <h1>"Rope Runner " <span>"of the Nile"</span></h1>
    </header>
    <main><Board/></main>
  </div>
}

fn press(event: KeyEvent) {
  if event.ctrl or event.meta or event.alt { return }
  steering.hold_key(event)
}
