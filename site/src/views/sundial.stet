// The sun crosses the sky while she works. She may go on after it has set.
import math { pi }
import ./figures { clock_time }

pub view Sundial(seconds: Int, daylight: Int) {
  live angle = pi * min(F64(seconds) / F64(daylight), 1.0)

  <div>
    <svg viewBox="-110 -72 220 74" aria-hidden="true">
      <path class="sky" d="M -90,0 A 90,56 0 0 1 90,0"/>
      <circle cx={-90.0 * @angle.cos()} cy={-56.0 * @angle.sin()} r="12"/>
      <path class="horizon" d="M -110,0 H 110"/>
    </svg>
    <p role="timer">
      if seconds < daylight {
        "{clock_time(daylight - seconds)} to sunset"
      } else {
        "The sun has set"
      }
    </p>
  </div>
}
