import ./helpers { at, two_fields }

fn staked(middle: Spot, last: Spot) -> Verdict {
  estate = two_fields()
  Verdict(estate, estate.record.landmarks[..4].map(stone => stone.spot) + [middle, last])
}

fn losses(verdict: Verdict) -> List<Int> {
  (verdict.farmers + [verdict.goatherd]).map(hearing => hearing.complaint.lost)
}

test "a perfect survey earns three scarabs" {
  verdict = staked(at(8.0, 9.0), at(14.0, 9.0))
  expect losses(verdict) == [0, 0, 0] and verdict.scarabs() == 3
}

test "a stake on the wrong side of a boundary gives one farmer's ground to the other" {
  verdict = staked(at(10.0, 9.0), at(14.0, 9.0))
  expect losses(verdict) == [0, 80, 0] and verdict.scarabs() == 2
  expect verdict.farmers[0].complaint.gained == 80
}

test "staking too wide pleases the farmers, and robs the goatherd" {
  verdict = staked(at(8.0, 9.0), at(18.0, 9.0))
  expect losses(verdict) == [0, 0, 160] and verdict.scarabs() == 1
  expect verdict.goatherd.complaint.mood == :furious
}

test "an allowance may be used to the full" {
  expect [15.0, 15.1, 20.0, 20.1].map(x => staked(at(8.0, 9.0), at(x, 9.0)).scarabs())
    == [3, 2, 1, 0]
}
