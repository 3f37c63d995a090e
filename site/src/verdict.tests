import random
import ./flood { Flood, FloodNumber }
import ./helpers { at, iunu_flood, iunu_stakes, stones_of, true_spots, two_fields }
import ./offcuts { area_of, covers, ground_lost, middle_of, rounds_to }
import ./polygon { Patch }
import ./vector { Vector }
import ./village { Village }

fn staked(middle: Spot, last: Spot) -> Verdict {
  estate = two_fields()
  Verdict(estate, stones_of(estate) + [middle, last])
}

fn losses(verdict: Verdict) -> List<Int> { verdict.hearings.map(hearing => hearing.complaint.lost) }

fn farmer(field: Size, mood: Mood) -> Objector { Objector { person: :farmer(field), mood } }

const furious_goatherd = Objector { person: :goatherd, mood: :furious }

test "a perfect survey earns three scarabs" {
  verdict = staked(at(8.0, 9.0), at(14.0, 9.0))
  expect losses(verdict) == [0, 0, 0] and verdict.scarabs() == 3
}

test "a stake on the wrong side of a boundary gives one farmer's ground to the other" {
  verdict = staked(at(10.0, 9.0), at(14.0, 9.0))
  expect losses(verdict) == [0, 80, 0] and verdict.scarabs() == 2
  expect verdict.hearings[0].complaint.gained == 80
}

test "staking too wide pleases the farmers, and robs the goatherd" {
  verdict = staked(at(8.0, 9.0), at(18.0, 9.0))
  expect losses(verdict) == [0, 0, 160] and verdict.scarabs() == 1
  expect verdict.hearings[2].person == :goatherd and verdict.hearings[2].complaint.mood == :furious
}

test "an allowance may be used to the full" {
  expect [15.0, 15.1, 20.0, 20.1].map(x => staked(at(8.0, 9.0), at(x, 9.0)).scarabs())
    == [3, 2, 1, 0]
}

fn iunu_with(slips: [(Int, Spot)]) -> Verdict {
  estate = iunu_flood.estate()
  Verdict(estate, stones_of(estate) + iunu_stakes(slips))
}

test "a furious farmer leaves one scarab, though the total allows three" {
  verdict = iunu_with([(6, at(20.5, 5.3))])
  expect verdict.allowances() == [960, 400, 160]
  expect losses(verdict) == [0, 0, 0, 157, 0, 0, 0, 0, 0] and verdict.scarabs() == 1
  expect verdict.shortfall() == Shortfall { objector: farmer(3, :furious) }
}

test "an angry farmer leaves two scarabs, and one who grumbles leaves three" {
  (angry, grumbling) = (iunu_with([(6, at(21.7, 3.5))]), iunu_with([(6, at(21.7, 3.47))]))
  expect losses(angry)[3] == 60 and angry.scarabs() == 2
  expect losses(grumbling)[3] == 59 and grumbling.scarabs() == 3
  expect angry.shortfall() == Shortfall { objector: farmer(3, :angry) }
  expect grumbling.shortfall() == Shortfall {}
}

test "the goatherd's fury costs as much as a farmer's" {
  verdict = iunu_with([(6, at(25.0, 0.0))])
  expect verdict.hearings[..8].all(hearing => hearing.complaint.mood == :delighted)
  expect losses(verdict)[8] == 156 and verdict.scarabs() == 1
  expect verdict.shortfall() == Shortfall { objector: furious_goatherd }
}

test "two angry farmers cost no more than one" {
  verdict = iunu_with([(6, at(21.0, 4.0)), (10, at(4.0, 13.0))])
  expect losses(verdict)[3..5] == [98, 119] and verdict.total_lost() == 217
  expect verdict.scarabs() == 2
    and verdict.shortfall() == Shortfall { allowance: 160, objector: farmer(4, :angry) }
}

test "a mood that doesn't bar the next scarab isn't held against the survey" {
  (angry, furious) = (staked(at(8.0, 9.0), at(17.0, 9.0)), staked(at(8.0, 9.0), at(21.0, 9.0)))
  expect losses(angry) == [0, 0, 120] and angry.shortfall() == Shortfall { allowance: 100 }
  expect losses(furious) == [0, 0, 280] and furious.shortfall() == Shortfall { allowance: 240 }
}

// A verdict in which the farmers, and last the goatherd, have lost this many tenths.
fn having_lost(tenths: [Int]) -> Verdict {
  nowhere = Polygon { corners: [] }
  fields = List.filled(tenths.size - 1, nowhere)
  hearings = List.filled_by(tenths.size, i => {
    person: Person = if i < fields.size { :farmer(i) } else { :goatherd }
    patch = Patch {
      outline: nowhere,
      area: F64(tenths[i]) / 10.0,
      was_owned: true,
      is_owned: false,
    }

    Hearing { person, complaint: Complaint([patch]), lost_ground: [] }
  })

  Verdict { true_fields: fields, staked_fields: fields, hearings }
}

test "in a tie, the first on the papyrus is named" {
  expect having_lost([60, 70, 70, 0, 0]).shortfall().objector == farmer(1, :angry)
  expect having_lost([0, 0, 150, 150]).shortfall().objector == farmer(2, :furious)
  expect having_lost([0, 0, 150, 151]).shortfall().objector == furious_goatherd
}

test "a total that just meets the allowance isn't said to be over it" {
  expect having_lost([60, 0, 0, 0]).shortfall() == Shortfall { objector: farmer(0, :angry) }
  expect having_lost([60, 0, 0, 1]).shortfall()
    == Shortfall { allowance: 60, objector: farmer(0, :angry) }
}

fn outlines(estate: Estate, spots: [Spot]) -> List<List<Vector>> {
  estate.fields.map(field => field.corners.map(i => spots[i].position()))
}

fn expect_fair(hearing: Hearing, before: [List<Vector>], after: [List<Vector>]) {
  lost = ground_lost(before, after)
  expect rounds_to(lost, hearing.complaint.lost)
  expect rounds_to(ground_lost(after, before), hearing.complaint.gained)

  // The ground that's drawn in red is that same ground.
  expect hearing.lost_ground.sum(piece => area_of(piece.corners)).is_near(lost, 0.001)
  for piece in hearing.lost_ground.filter(piece => area_of(piece.corners) > 0.001) {
    point = middle_of(piece.corners) + Vector { x: 1e-9, y: 3e-10 }  // This is off any diagonal.
    expect before.any(field => covers(field, point))
      and not after.any(field => covers(field, point))
  }
}

// How far a stake may be from its corner, in knots. The worst are anywhere on the land.
table Care | reach: F64 {
  careful  | 0.3
  hasty    | 3.0
  wild     | 26.0
}

test "in every village, everyone complains of their own ground" (number: FloodNumber, care: Care) {
  set_time_limit(120s)
  var rng = random.new(number)
  for village in Village.all {
    estate = Flood { village, number }.estate()
    var posts = true_spots(estate)
    for edit stake in posts[village.stones..] {
      slip = Vector { x: rng.float() * 2.0 - 1.0, y: rng.float() * 2.0 - 1.0 } * care.reach
      stake = Spot.nearest(stake.position() + slip)
    }

    verdict = Verdict(estate, posts)
    (before, after) = (outlines(estate, true_spots(estate)), outlines(estate, posts))
    fields = village.columns * village.rows
    expect verdict.hearings.size == fields + 1
    for i in 0..fields { expect_fair(verdict.hearings[i], [before[i]], [after[i]]) }
    expect_fair(verdict.hearings[fields], after, before)
  }
}
