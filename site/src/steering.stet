// The keys and the pointers that are being held down.
import ./runner { Steering }
import ./vector { Vector }

// A key that types a letter from A to Z takes that letter's name, such as "KeyZ", wherever it is.
// Any other is named for its place on a US keyboard.
pub fn key_name(event: KeyEvent) -> Text {
  letter = event.key.upper_ascii()
  if letter.size == 1 and letter[0] is 'A'..='Z' { "Key{letter}" } else { event.code }
}

table direction_of(name: Str) -> Vector? {
  "ArrowLeft" or "KeyA"  => Vector { x: -1.0 }
  "ArrowRight" or "KeyD" => Vector { x: 1.0 }
  "ArrowUp" or "KeyW"    => Vector { y: -1.0 }
  "ArrowDown" or "KeyS"  => Vector { y: 1.0 }
  else                   => none
}

// A finger, a pen or the mouse, which is being held on the map.
data Press { id: Int, target: Vector }

// Each held key's name, by its place, since it may type something else by the time that it lifts.
var held_keys = Map<Text, Text>()
var presses = List<Press>()

pub live is_pressed = not @presses.is_empty()
pub live wanted = steering_of(@held_keys.values(), @presses.last()?.target)

fn steering_of(keys: [Text], target: Vector?) -> Steering {
  if keys.has("ShiftLeft") or keys.has("ShiftRight") { return :dig_in }
  var heading = Vector {}
  for name in keys { heading += direction_of(name) else Vector {} }
  if heading != Vector {} { return :along(heading) }
  target.map(point => Steering.toward(point)) else :coast
}

pub fn hold_key(event: KeyEvent) {
  name = key_name(event)
  if direction_of(name) is not none { event.prevent_default() }
  @held_keys[event.code] = name
}

pub fn release_key(event: KeyEvent) { _ = @held_keys.swap_remove(event.code) }

// She follows the latest press, and when that lifts, the one before it.
pub fn press(id: Int, target: Vector) {
  lift(id)
  @presses.push(Press { id, target })
}

pub fn drag(id: Int, target: Vector) {
  if @presses.find_where(held => held.id == id) is some(i) { @presses[i].target = target }
}

pub fn lift(id: Int) { @presses.retain(held => held.id != id) }

pub fn release_all() {
  @held_keys = Map<Text, Text>()
  @presses = []
}

// A key that's let go in another window is never reported.
task release_on_blur {
  loop {
    await Window.wait_for(["blur"])
    release_all()
  }
}
