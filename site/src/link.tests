import ./finish { Finish }
import ./helpers { abu_finish, abu_flood, follow }

test "a challenge has each stake's place and time, and gives them back" {
  stakes = abu_finish(13.0, 12.6, 31).stakes
  expect challenge(abu_flood, stakes) == "?flood=abu-3&rival=50000-140000-12-130000-126000-31"
  expect follow(challenge(abu_flood, stakes)) == Link { flood: abu_flood, rival: stakes }
}

test "a flood alone has no rival" {
  for number in [0, 999_999_999] {
    expect read("iunu-{number}", none)
      == Link { flood: Flood { village: :iunu, number }, rival: none }
  }

  expect read("abu-003", none) == Link { flood: abu_flood, rival: none }
}

test "a damaged flood is refused, with a rival or without" {
  flood = each(
    "giza-3",
    "Abu-3",
    "",
    "abu",
    "abu-",
    "-3",
    "abu-3x",
    "abu-3-",
    "abu--3",
    "abu-+3",
    "abu- 3",
    "abu-3.0",
    "abu-٣",
    "abu-1000000000",
    "abu-18446744073709551619",
  )
  expect read(flood, none) is none and read(flood, "50000-140000-12-130000-126000-31") is none
}

expect read(none, "50000-140000-12-130000-126000-31") is none

test "a damaged rival is refused" {
  rival = each(
    "",
    "50000-140000-12",  // It's a stake short.
    "50000-140000-12-130000-126000",
    "50000-140000-12-130000-126000-31-7",
    "50000-140000-12-130000-126000-31-200000-170000-40",  // It's a stake over.
    "50000-140000-12-130000-126000-31-",
    "50000-140000-12-130000--31",
    "50000-140000-12-130000-126000-+31",
    "50000-140000-12-130000-126000-31.0",
    "50000-140000-12-260001-126000-31",  // It's off the land.
    "50000-180001-12-130000-126000-31",
    "50000-140000-12-60000-140000-31",  // It's just one knot from stake 1.
    "50000-140000-12-135000-54000-31",  // It's within a knot of the Ankh stone.
    "135000-54000-12-130000-126000-31",
    "50000-140000-12-130000-126000-11",  // Time goes backward.
    "50000-140000-12-130000-126000-1000001",
    "50000-140000-12-130000-126000-18446744073709551647",
  )
  expect read("abu-3", rival) is none
}

test "a rival at the very limits is accepted, and judged like anyone" {
  for (rival, seconds, lost) in [
    ("50000-140000-12-60001-140000-12", 12, 300),
    ("0-0-0-260000-180000-1000000", 1_000_000, 1053),
  ] {
    finish = Finish(abu_flood.estate(), read("abu-3", rival)?.rival else panic("it's refused"))
    expect (finish.score.scarabs, finish.score.seconds) == (0, seconds)
    expect finish.verdict.total_lost() == lost
  }
}
