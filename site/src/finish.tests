import ./helpers { abu_finish, at, iunu_flood, iunu_stakes, two_fields }

test "a finish has its scarabs, its last stake's time, and each stake's miss" {
  finish = abu_finish(13.0, 12.6, 31)
  expect finish.score == Score { scarabs: 2, seconds: 31 } and finish.verdict.total_lost() == 83
  expect finish.misses == [1, 10]
  expect abu_finish(13.0, 13.6, 50).misses == [1, 0]
}

test "a miss is given to the nearest tenth, and a half goes up" {
  misses = [(8.0499, 9.0), (8.05, 9.0), (7.97, 8.96), (11.0, 13.0)].map(((x, y)) => {
    stakes = [at(x, y), at(14.0, 9.0)].map(spot => Stake { spot, seconds: 0 })
    Finish(two_fields(), stakes).misses[0]
  })

  expect misses == [0, 1, 1, 50]
}

test "each of Iunu's stakes is measured from its own corner" {
  spots = iunu_stakes([(6, at(21.0, 4.0)), (10, at(4.0, 13.0))])
  stakes = spots.map(spot => Stake { spot, seconds: 0 })
  expect Finish(iunu_flood.estate(), stakes).misses == [0, 0, 0, 0, 0, 22, 0, 0, 0, 30]
}
