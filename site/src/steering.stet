// The keys and the pointer that are being held down.
import ./runner { Steering }
import ./vector { Vector }

// These are physical keys, so that they're in the same place on every keyboard.
table direction_of(code: Str) -> Vector? {
  "ArrowLeft" or "KeyA"  => Vector { x: -1.0 }
  "ArrowRight" or "KeyD" => Vector { x: 1.0 }
  "ArrowUp" or "KeyW"    => Vector { y: -1.0 }
  "ArrowDown" or "KeyS"  => Vector { y: 1.0 }
  else                   => none
}

var held_keys = Set<Text>()
pub var pointer: Vector? = none

pub live wanted = steering_of(@held_keys, @pointer)

fn steering_of(keys: Set<Text>, target: Vector?) -> Steering {
  if keys.has("ShiftLeft") or keys.has("ShiftRight") { return :dig_in }
  var heading = Vector {}
  for code in keys { heading += direction_of(code) else Vector {} }
  if heading != Vector {} { return :along(heading) }
  target.map(point => Steering.toward(point)) else :coast
}

pub fn hold_key(event: KeyEvent) {
  if direction_of(event.code) is not none { event.prevent_default() }
  @held_keys.add(event.code)
}

pub fn release_key(event: KeyEvent) { @held_keys.swap_remove(event.code) }

pub fn point_to(target: Vector?) { @pointer = target }

pub fn release_all() {
  @held_keys = Set<Text>()
  @pointer = none
}

// A key that's let go in another window is never reported.
task release_on_blur {
  loop {
    await Window.wait_for(["blur"])
    release_all()
  }
}
