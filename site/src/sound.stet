// A small harp, which follows the game. Each knot has its own note, so the rope can be counted by
// ear.
import browser
import json { Json }
import storage
import ./game

data Preferences { is_muted: Bool = false }
Preferences is Json

live preferences = storage.slot("sound", Preferences {})
pub live is_on = not @preferences.value.is_muted

// A browser allows sound only after a click or a key press, so this is made for the first note.
var audio: AudioContext? = none

live stake_count = game.survey.stake_count()
live crossing_count = game.survey.crossings().size

pub fn toggle() { @preferences.set(Preferences { is_muted: @is_on }) }

task follow_rope {
  restart on game.held_rope

  rope = game.held_rope else return
  pluck([rope.knots], if rope.is_locked { 0.4 } else { 0.06 })
}

task follow_crossings {
  restart on @crossing_count

  if @crossing_count > 0 { pluck([13, 15], 0.7) }
}

task follow_stakes {
  restart on @stake_count

  if @stake_count > 0 { pluck([-2, -5], 0.15) }
}

task follow_verdict {
  restart on game.phase

  if game.phase is :judged(finish) {
    pluck(if finish.score.scarabs >= 2 { [5, 7, 8, 10, 12, 15] } else { [6, 4, 3, -1] }, 1.2)
  }
}

// Plays notes one after another. Each is a number of steps up a pentatonic scale.
fn pluck(steps: [Int], ring_seconds: F64) {
  if not @is_on or game.phase == :watching { return }
  if @audio is none and window.supports("AudioContext") { @audio = AudioContext() }
  context = @audio else return
  for i, step in steps {
    semitones = 12 * step.floor_div(5) + [0, 2, 4, 7, 9][step.floor_mod(5)]
    start = context.current_time + F64(i) * 0.11
    tone =
      OscillatorNode(context, frequency: 196.0 * (F64(semitones) / 12.0).exp2(), type: :triangle)
    volume = GainNode(context)
    volume.gain.set_value_at_time(0.12, start)
    volume.gain.exponential_ramp_to_value_at_time(0.001, start + ring_seconds)
    tone.connect(volume)
    volume.connect(context.destination)
    tone.start(start)
    tone.stop(start + ring_seconds)
  }
}
