import ./finish { Finish }
import ./flood { Flood, FloodNumber }
import ./helpers {
  abu_flood, ankh_stone, at, eye_stone, follow, stake_1, stake_2, sun_stone, two_fields,
  water_stone,
}
import ./link { Link }
import ./verdict { Verdict }
import ./village { Village }

fn stake_at(edit survey: Survey, x: F64, y: F64) {
  survey.runner.tether = Tether(at(x, y))
  survey.drop_stake()
}

test "one control hooks, locks and lets go" {
  var survey = Survey(two_fields())
  survey.work_rope()
  expect survey.hooked_post() == eye_stone and survey.runner.ring() is none
  survey.advance(:toward(Vector { x: 7.5, y: 9.0 }), 4.0)
  expect survey.grooves.all.is_empty()
  survey.work_rope()
  expect survey.runner.ring()?.radius == 6.0
  survey.work_rope()
  survey.work_rope()
  expect survey.hooked_post() is none
}

test "a misplaced stake misplaces the ring that's measured from it" {
  var survey = Survey(two_fields())
  stake_at(edit survey, 9.0, 10.0)
  expect survey.rings()[0] == Ring { center: Vector { x: 9.0, y: 10.0 }, radius: 6.0 }
}

test "a second press drops no second stake, and nor does one after the last" {
  var survey = Survey(two_fields())
  stake_at(edit survey, 8.0, 9.0)
  survey.drop_stake()
  expect survey.stake_count() == 1
  stake_at(edit survey, 14.0, 9.0)
  stake_at(edit survey, 20.0, 9.0)
  expect survey.stake_count() == 2 and survey.is_complete()
}

test "a stake is refused within a knot of a stone or another stake, and no farther" {
  var survey = Survey(two_fields())
  stake_at(edit survey, 8.0, 9.0)
  x = each(2.0, 8.0)
  stake_at(edit survey, x, 10.0)
  expect survey.stake_count() == 1
  stake_at(edit survey, x, 10.01)
  expect survey.posts.spots[stake_1..] == [at(8.0, 9.0), at(x, 10.01)]
}

test "pulling up a stake frees her from it, and stones stay put" {
  var survey = Survey(two_fields())
  stake_at(edit survey, 8.0, 9.0)
  survey.send_to(stake_1)
  if each(false, true) { survey.advance(:coast, 1.0) }
  survey.pull_stake()
  survey.pull_stake()
  survey.advance(:coast, 1.0)
  expect survey.runner.tether.rope is none and survey.posts.spots.size == 4
}

test "the clock runs from her first move to her last stake" {
  var survey = Survey(two_fields())
  survey.advance(:coast, 5.0)
  survey.advance(:along(Vector { x: 1.0 }), 1.0)
  survey.advance(:coast, 2.0)
  stake_at(edit survey, 8.0, 9.0)
  stake_at(edit survey, 14.0, 9.0)
  survey.advance(:coast, 5.0)
  expect survey.clock.counted == 3.0
}

test "a stake that's dropped only to be pulled up again buys no time" {
  var survey = Survey(two_fields())
  survey.advance(:along(Vector { x: 1.0 }), 1.0)
  stake_at(edit survey, 8.0, 9.0)
  stake_at(edit survey, 20.0, 9.0)
  survey.advance(:toward(Vector { x: 14.0, y: 9.0 }), 9.0)
  survey.pull_stake()
  survey.drop_stake()
  expect survey.is_complete() and survey.clock.counted == 10.0
}

// Abu's first flood, with stake 1 in at 12.9 seconds, and stake 2 at 20 and again at 31.2.
fn survey_of_abu() -> Survey {
  var survey = Survey(abu_flood.estate())
  survey.advance(:along(Vector { x: 1.0 }), 12.9)
  stake_at(edit survey, 5.0, 14.0)
  survey.advance(:coast, 7.1)
  stake_at(edit survey, 20.0, 9.0)
  survey.advance(:coast, 5.0)
  survey.pull_stake()
  survey.advance(:coast, 6.2)
  stake_at(edit survey, 13.0, 12.6)
  survey.advance(:coast, 9.0)
  survey
}

test "a stake has the clock's whole seconds from when it last went in" {
  expect survey_of_abu().stakes()
    == [Stake { spot: at(5.0, 14.0), seconds: 12 }, Stake { spot: at(13.0, 12.6), seconds: 31 }]
  expect link.challenge(abu_flood, survey_of_abu().stakes())
    == "?flood=abu-3&rival=50000-140000-12-130000-126000-31"
}

// Abu's first flood, with stake 1 in at 12.5 seconds, and her at rest at (10, 12) with no rope.
fn with_one_stake() -> Survey {
  var survey = Survey(abu_flood.estate())
  survey.advance(:along(Vector { x: 1.0 }), 12.5)
  stake_at(edit survey, 5.0, 14.0)
  survey.runner.tether.move_to(at(10.0, 12.0))
  survey
}

fn rope_on_stake_1(knots: Knots, is_locked: Bool) -> Rope {
  Rope { anchor: at(5.0, 14.0), knots, is_locked }
}

fn expect_two_scarabs(survey: Survey, seconds: Int, address: Str) {
  finish = Finish(survey.estate, survey.stakes())
  expect finish.score.scarabs == 2 and finish.verdict.total_lost() == 83
  expect finish.score.seconds == seconds and survey.clock.reading() == seconds
  expect link.challenge(abu_flood, survey.stakes()) == address
}

test "a stake goes back where it stood, wherever she is, and counts as going in then" {
  var survey = with_one_stake()
  survey.runner.tether.move_to(at(10.0, 10.0))
  survey.advance(:coast, 8.0)
  survey.pull_stake()
  survey.advance(:coast, 3.0)
  for _ in 0..2 {
    survey.put_back()
    expect survey.stakes() == [Stake { spot: at(5.0, 14.0), seconds: 23 }]
    expect survey.runner.tether == Tether(at(10.0, 10.0))
  }

  survey.advance(:coast, 8.0)
  stake_at(edit survey, 13.0, 12.6)
  expect_two_scarabs(survey, 31, "?flood=abu-3&rival=50000-140000-23-130000-126000-31")
}

test "stakes come back one at a time, the last pulled first, and the last stops the clock" {
  var survey = with_one_stake()
  survey.advance(:coast, 19.0)
  stake_at(edit survey, 13.0, 12.6)
  survey.advance(:coast, 4.0)
  survey.pull_stake()
  survey.pull_stake()
  survey.advance(:coast, 5.0)
  survey.put_back()
  expect survey.posts.spots[stake_1..] == [at(5.0, 14.0)]
  survey.advance(:coast, 2.0)
  survey.put_back()
  survey.advance(:coast, 5.0)
  expect_two_scarabs(survey, 42, "?flood=abu-3&rival=50000-140000-40-130000-126000-42")
}

test "a dropped stake forgets those that were pulled up, but a refused one doesn't" {
  var survey = survey_of_abu()
  survey.pull_stake()
  survey.pull_stake()
  stake_at(edit survey, 13.5, 5.4)
  survey.put_back()
  expect survey.posts.spots[stake_1..] == [at(5.0, 14.0)]
  survey.pull_stake()
  stake_at(edit survey, 5.0, 13.5)
  survey.put_back()
  expect survey.posts.spots[stake_1..] == [at(5.0, 13.5)] and survey.posts.pulled.is_empty()
}

test "her rope goes back on its stake as it was, even if she has set off for another post" {
  (is_locked, sets_off) = (each(true, false), each(false, true))
  var survey = with_one_stake()
  survey.hook(stake_1)
  if is_locked { survey.lock_at(8) }
  survey.pull_stake()
  expect survey.runner.tether.rope is none
  if sets_off { survey.send_to(ankh_stone) }
  survey.put_back()
  expect survey.runner.tether.rope == rope_on_stake_1(if is_locked { 8 } else { 6 }, is_locked)
  expect survey.runner.tether.spot == at(10.0, 12.0) and survey.errand is none
}

type Afterward = holds_on | lets_go | sets_off_again

test "once she has hooked another post the stake comes back alone, and she keeps her rope or run" {
  var survey = with_one_stake()
  survey.hook(stake_1)
  survey.lock_at(8)
  survey.pull_stake()
  survey.hook(ankh_stone)
  survey.lock_at(9)
  match each(Afterward.all) {
    :holds_on => {}
    :lets_go => survey.work_rope()
    :sets_off_again => survey.send_to(sun_stone)
  }

  before = copy survey
  survey.put_back()
  expect survey.posts.spots[stake_1..] == [at(5.0, 14.0)]
  expect survey.runner == before.runner and survey.errand == before.errand
}

test "of two stakes that were pulled up, only the one that had her last rope brings it back" {
  hooks_between = each(false, true)
  var survey = with_one_stake()
  stake_at(edit survey, 10.0, 12.0)
  survey.work_rope()
  survey.pull_stake()
  if hooks_between { survey.hook(stake_1) }
  survey.pull_stake()
  survey.put_back()
  expect survey.hooked_post() == if hooks_between { some(stake_1) } else { none }
  survey.put_back()
  expect survey.hooked_post() == if hooks_between { stake_1 } else { stake_2 }
}

test "a rope or an errand that had nothing to do with the stake is left alone" {
  var survey = with_one_stake()
  survey.hook(ankh_stone)
  survey.lock_at(12)
  if each(false, true) { survey.send_to(sun_stone) }
  before = copy survey
  survey.pull_stake()
  expect survey.runner == before.runner and survey.errand == before.errand
  survey.put_back()
  expect survey == before
}

test "beyond the locked knot her rope goes back on running, and beyond its end not at all" {
  (x, rope) = each(
    (13.0, some(rope_on_stake_1(8, true))),
    (13.0001, some(rope_on_stake_1(9, false))),
    (19.0, some(rope_on_stake_1(14, false))),
    (19.0001, none),
  )
  var survey = with_one_stake()
  survey.hook(stake_1)
  survey.lock_at(8)
  survey.pull_stake()
  survey.runner.tether.move_to(at(x, 14.0))
  if each(false, true) { survey.send_to(ankh_stone) }
  before = copy survey
  survey.put_back()
  expect survey.posts.spots[stake_1..] == [at(5.0, 14.0)]
    and survey.runner.tether.spot == at(x, 14.0)
  if rope is none {
    expect survey.runner == before.runner and survey.errand == before.errand
  } else {
    expect survey.runner.tether.rope == rope and survey.errand is none
  }
}

// Hauls in and pays out while she runs in circles, which leaves a scratch at nearly every knot.
fn scribble(edit survey: Survey, post: Size) {
  survey.send_to(post)
  survey.advance(:coast, 4.0)
  for turn in 0..300 {
    survey.lock_at(1 + (turn % 16 - 8).abs())
    survey.advance(:along(Vector.at_angle(F64(turn) * 0.13)), 0.3)
  }
}

test "an arc that she needs outlasts any number of scratches" {
  var survey = Survey(two_fields())
  survey.work_rope()
  survey.lock_at(6)
  for y in [4.0, 14.0] { survey.advance(:toward(Vector { x: 9.0, y }), 4.0) }
  for post in [sun_stone, water_stone, ankh_stone] { scribble(edit survey, post) }
  expect survey.grooves.pass(survey.rings()[2], at(8.0, 9.0).position())
  expect survey.grooves.all.size == 80
}

type Move = run(Spot) | rest | brake | work_rope | lock(Knots) | fetch(u8) | stake | pull | put_back

// The first three take a second each, and the others take no time.
fn make(edit survey: Survey, move: Move) {
  match move {
    :run(spot) => survey.advance(:toward(spot.position()), 1.0)
    :rest => survey.advance(:coast, 1.0)
    :brake => survey.advance(:dig_in, 1.0)
    :work_rope => survey.work_rope()
    :lock(knots) => survey.lock_at(knots)
    :fetch(post) => survey.send_to(Int(post) % survey.posts.spots.size)
    :stake => survey.drop_stake()
    :pull => survey.pull_stake()
    :put_back => survey.put_back()
  }
}

test "whatever she does, her rope is on a post and her grooves are whole knots" (
  moves: List<Move>,
) {
  var survey = Survey(two_fields())
  for move in moves {
    make(edit survey, move)
    expect (survey.runner.tether.rope is none) == (survey.hooked_post() is none)
    expect survey.grooves.all.all(groove => groove.ring.radius == groove.ring.radius.round())
    expect survey.runner.speed() < 20.0
  }
}

test "whatever she does, the clock has every second before her last stake" (moves: List<Move>) {
  var survey = Survey(two_fields()), passed = 1.0, at_last_stake = 0.0
  survey.advance(:along(Vector { x: 1.0 }), 1.0)
  for move in moves {
    stakes = survey.stake_count()
    make(edit survey, move)
    if move is :run(_) | :rest | :brake { passed += 1.0 }
    if survey.stake_count() > stakes { at_last_stake = passed }
    expect survey.clock.counted == if survey.is_complete() { at_last_stake } else { passed }
  }
}

test "whatever she does, each standing stake keeps its place and time" (moves: List<Move>) {
  var survey = Survey(two_fields()), passed = 1, stakes = List<Stake>(), pulled = List<Spot>()
  survey.advance(:along(Vector { x: 1.0 }), 1.5)
  for move in moves {
    if move == :stake and survey.can_stake() {
      stakes.push(Stake { spot: survey.runner.tether.spot, seconds: passed })
      pulled.clear()
    }

    if move == :pull and stakes.pop() is some(stake) { pulled.push(stake.spot) }
    if move == :put_back and pulled.pop() is some(spot) {
      stakes.push(Stake { spot, seconds: passed })
    }

    if move is :run(_) | :rest | :brake { passed += 1 }
    make(edit survey, move)
    expect survey.stakes() == stakes
  }
}

test "whatever she has done, putting a stake straight back restores all but the time" (
  moves: List<Move>,
) {
  var survey = with_one_stake()
  for move in moves {
    make(edit survey, move)
    if survey.stake_count() == 0 { continue }
    var again = copy survey
    again.pull_stake()
    again.put_back()
    expect again.posts.spots == survey.posts.spots and again.posts.pulled == survey.posts.pulled
    expect again.runner == survey.runner and again.grooves == survey.grooves
    expect again.clock.counted >= survey.clock.counted
      and again.posts.stake_times.last() == again.clock.reading()
  }
}

test "whatever she does, a stake brings back no rope but her last, and takes none from her" (
  moves: List<Move>,
) {
  var survey = with_one_stake()
  if each(false, true) { stake_at(edit survey, 12.0, 7.0) }
  survey.hook(survey.posts.spots.size - 1)
  var last_anchor = survey.posts.spots.last()
  survey.pull_stake()
  for move in moves {
    make(edit survey, move)
    held = survey.runner.tether.rope
    if held is some(rope) { last_anchor = rope.anchor }

    var later = copy survey
    for _ in survey.posts.pulled {
      later.put_back()
      given = later.runner.tether.rope
      expect given == held or (held is none and given?.anchor == last_anchor)
    }
  }
}

test "whatever she does, her finished survey's link gives back its stakes and its verdict" (
  village: Village,
  number: FloodNumber,
  moves: List<Move>,
) {
  set_time_limit(120s)
  flood = Flood { village, number }
  var survey = Survey(flood.estate())
  for move in moves { make(edit survey, move) }

  // Any stakes that are left go in along the land's edges, as close together as they can.
  for step in 0..52 {
    stake_at(edit survey, F64(step % 26) * 1.0001, F64(step / 26 * 18))
  }

  expect survey.is_complete()
  expect follow(link.challenge(flood, survey.stakes())) == Link { flood, rival: survey.stakes() }
  finish = Finish(flood.estate(), survey.stakes())
  expect finish.verdict == Verdict(survey.estate, survey.posts.spots)
  expect finish.score.seconds == survey.clock.reading()
}

test "a survey that takes weeks still has a link" {
  var survey = survey_of_abu()
  survey.advance(:coast, 2_000_000.0)
  survey.pull_stake()
  stake_at(edit survey, 13.0, 12.6)
  expect follow(link.challenge(abu_flood, survey.stakes()))?.rival?.last()?.seconds == 1_000_000
}

test "whatever she does, the clock starts when she first moves" (moves: List<Move>) {
  var survey = Survey(two_fields()), has_moved = false
  for move in moves {
    make(edit survey, move)
    if move is :run(_) | :rest | :brake and survey.runner.tether.spot != at(1.0, 9.0) {
      has_moved = true
    }

    expect (survey.clock.counted > 0.0) == has_moved
  }
}

test "whatever she does, she has work to lose from her first stake or arc on, and none before" (
  moves: List<Move>,
) {
  var survey = Survey(two_fields()), has_marked = false
  survey.runner.tether.move_to(at(4.0, 9.0))
  for move in moves {
    make(edit survey, move)
    if survey.posts.spots.size > 4 or not survey.grooves.all.is_empty() { has_marked = true }
    expect survey.has_work() == has_marked
  }
}

test "whatever she does in crowded mud, this corner's arcs only grow" (moves: List<Move>) {
  var survey = Survey(two_fields())
  scratches = List.filled_by(77, i => Ring { center: Vector { x: F64(i) }, radius: 1.0 })
  for ring in survey.rings() + scratches {
    survey.grooves.carve(ring, ring.point_at(0.5), ring.point_at(1.0))
  }

  for move in moves {
    (rings, before) = (survey.rings(), copy survey.grooves)
    make(edit survey, move)
    for ring in rings {
      expect survey.grooves.length_on(ring) > before.length_on(ring) - 1e-9
    }

    expect survey.grooves.all.size <= 80
  }
}
