// Makes policies from settings, as a caller outside the package would.
import cooling { InvalidPolicy, Name, Policy, Registry }

const day = 24h

test "with no settings, a checked policy is the default" { expect Policy.checked() == Policy {} }

test "a longest rest of 60 days is refused, unless the longest earned rest fits in it" {
  expect Policy.checked(longest_rest: day * 60) fails :longest_earned_rest_over_longest_rest

  var registry = Registry.new(Policy.checked(longest_earned_rest: day * 60, longest_rest: day * 60))
  registry.claim("ann", Name.exact("oak"), Moment.epoch())
  expect registry.release("ann", Name.exact("oak"), Moment.epoch() + day * 1000)
    == Moment.epoch() + day * 1060
}

test "a setting is refused just past its limit" {
  expect Policy.checked(shortest_rest: 0s) fails :shortest_rest_not_positive
  expect Policy.checked(shortest_rest: day * 90 + 1us) fails :shortest_rest_over_longest_earned_rest
  expect Policy.checked(quiet_period: -1us) fails :quiet_period_negative
  expect Policy.checked(max_resting: 0) fails :max_resting_not_positive

  percent = each(Int.min_value(), -1, (1 << 56) + 1, Int.max_value())
  expect Policy.checked(earned_percent: percent) fails :earned_percent_out_of_range
}

test "settings at their limits are accepted" {
  (rest, percent) = (each(1us, day * Int.max_value()), each(0, 1 << 56))
  expect Policy.checked(rest, percent, rest, 0s, rest, 1) == Policy {
    shortest_rest: rest,
    earned_percent: percent,
    longest_earned_rest: rest,
    quiet_period: 0s,
    longest_rest: rest,
    max_resting: 1,
  }
}

test "a message names the settings in the condition that's broken" {
  expect InvalidPolicy.all.map(broken => "{broken}") == [
    "the shortest rest (shortest_rest) has to be positive",
    "the shortest rest (shortest_rest) can't exceed the longest earned rest (longest_earned_rest)",
    "the longest earned rest (longest_earned_rest) can't exceed the longest rest (longest_rest)",
    "the earned share (earned_percent) has to be from 0 to 2^56",
    "the quiet period (quiet_period) can't be negative",
    "the cap (max_resting) has to be at least 1",
  ]
}
