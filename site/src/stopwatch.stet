// The survey's clock. It runs from her first move, and stops counting at her last stake.

// A reading of the clock, in whole seconds.
pub type Seconds = Int where 0 <= it <= 1_000_000

pub type Stopwatch {
  // All the seconds since her first move. The hippos go by these.
  pub readonly since_first_move: F64 = 0.0,

  // Those that count against her. They leave out only the wait since her last stake.
  pub readonly counted: F64 = 0.0,
}
  claim 0.0 <= @counted <= @since_first_move

pub spec fn whole(seconds: F64) -> Int { seconds.to_int_clamped(0, 1_000_000) }

pub fn Stopwatch.new() -> Stopwatch { Stopwatch {} }

// What the page shows, and what a stake that goes in now is timed at.
pub fn Stopwatch.reading(self) -> Seconds { @counted.to_int_clamped(0, 1_000_000) }

pub fn Stopwatch.has_started(self) -> Bool { @since_first_move > 0.0 }

pub fn Stopwatch.run(edit self, seconds: F64, counts: Bool) {
  require seconds >= 0.0
  claim whole(@counted) >= whole(old @counted)

  proof never_turns_back(@counted, @counted + seconds)
  if counts { @counted += seconds }
  @since_first_move += seconds
}

// The wait since her last stake counts after all, once she pulls that stake up.
pub fn Stopwatch.count_the_wait(edit self) { @counted = @since_first_move }

proof fn never_turns_back(earlier: F64, later: F64) {
  require 0.0 <= earlier <= later
  claim whole(earlier) <= whole(later)
}
