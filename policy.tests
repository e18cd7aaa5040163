test "a rest grows with the time held, from the shortest to the longest earned" {
  policy = Policy {}
  expect policy.earned_rest(0s) == day * 7
  expect policy.earned_rest(day * 100) == day * 17
  expect policy.earned_rest(day * 830 - 10us) == day * 90 - 1us
  expect policy.earned_rest(day * 830) == day * 90
  expect policy.earned_rest(day * 5000) == day * 90
}

test "a share of 0 gives every name the same rest" {
  expect Policy { earned_percent: 0 }.earned_rest(day * 5000) == day * 7
}

test "huge times and shares don't overflow" {
  ages = day * 365 * 30_000
  patient = Policy {
    shortest_rest: 1s,
    earned_percent: 50,
    longest_earned_rest: ages,
    longest_rest: ages,
  }

  expect patient.earned_rest(ages) == ages / 2 + 1s
  expect Policy { earned_percent: 1 << 50 }.earned_rest(ages) == day * 90
}

test "the defaults are the ones in README.md" {
  expect Policy {} == Policy {
    shortest_rest: 168h,
    earned_percent: 10,
    longest_earned_rest: 2160h,
    quiet_period: 336h,
    longest_rest: 4320h,
    max_resting: 5,
  }
}
