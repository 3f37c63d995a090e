import ./helpers { abu_finish }

test "a rival's stake counts from the very second that it went in" {
  rival = abu_finish(13.0, 12.6, 31)
  expect [0, 11, 12, 30, 31, 1_000_000].map(clock => Race(rival, [], clock).stakes_in)
    == [0, 0, 1, 1, 2, 2]
  expect Race(abu_finish(13.0, 12.6, 12), [], 12).stakes_in == 2
}

test "her latest standing stake is timed against the rival's of that number" {
  rival = abu_finish(13.0, 12.6, 31)
  expect Race(rival, [], 40).lead is none
  expect Race(rival, [9], 40).lead == Lead { stake: 1, seconds: 3 }
  expect Race(rival, [14], 40).lead == Lead { stake: 1, seconds: -2 }
  expect Race(rival, [14, 31], 40).lead == Lead { stake: 2, seconds: 0 }
}

test "more scarabs win, then fewer seconds, then less ground lost" {
  rival = abu_finish(13.0, 12.6, 31)
  expect abu_finish(13.0, 12.8, 31).verdict.total_lost() == 66
  expect outcome(abu_finish(13.0, 13.6, 50), rival) == :won(:scarabs)
  expect outcome(abu_finish(13.0, 12.8, 32), rival) == :lost(:time)
  expect outcome(abu_finish(13.0, 12.8, 31), rival) == :won(:ground)
  expect outcome(abu_finish(13.0, 12.6, 31), rival) == :drawn

  expect outcome(abu_finish(13.0, 10.0, 13), rival) == :lost(:scarabs)
  expect outcome(abu_finish(13.0, 12.5, 30), rival) == :won(:time)
  expect outcome(abu_finish(13.0, 12.5, 31), rival) == :lost(:ground)
}

test "a difference in ground that's too small to print is a draw" {
  expect outcome(abu_finish(13.0, 12.6005, 31), abu_finish(13.0, 12.6, 31)) == :drawn
}
