// How long names rest, and how many of them one owner may have resting.

const day = 24h

pub data Policy {
  // Every released name rests for at least this long.
  shortest_rest: Duration = day * 7,
  // On top of that, it earns this share of the time for which it was held.
  earned_percent: Size = 10,
  // Holding a name earns no rest longer than this.
  longest_earned_rest: Duration = day * 90,
  // A lookup keeps a resting name resting for this long afterward. With 0s, lookups do nothing.
  quiet_period: Duration = day * 14,
  // No rest is longer than this, however often the name is looked up.
  longest_rest: Duration = day * 180,
  // How many names one owner may have resting at once.
  max_resting: Int = 5,
}
  where 0s < shortest_rest <= longest_earned_rest <= longest_rest
    and quiet_period >= 0s
    and max_resting >= 1

// Which condition a policy's settings break.
pub type InvalidPolicy =
  | shortest_rest_not_positive
  | shortest_rest_over_longest_earned_rest
  | longest_earned_rest_over_longest_rest
  | earned_percent_out_of_range
  | quiet_period_negative
  | max_resting_not_positive

pub InvalidPolicy is Shown {
  fn text(self) -> Text {
    match self {
      :shortest_rest_not_positive => "the shortest rest (shortest_rest) has to be positive"
      :shortest_rest_over_longest_earned_rest => {
        "the shortest rest (shortest_rest) can't exceed the longest earned rest (longest_earned_rest)"
      }
      :longest_earned_rest_over_longest_rest => {
        "the longest earned rest (longest_earned_rest) can't exceed the longest rest (longest_rest)"
      }
      :earned_percent_out_of_range => "the earned share (earned_percent) has to be from 0 to 2^56"
      :quiet_period_negative => "the quiet period (quiet_period) can't be negative"
      :max_resting_not_positive => "the cap (max_resting) has to be at least 1"
    }
  }
}

const defaults = Policy {}

// Makes a policy from settings that may be invalid, on which `Policy { … }` would panic. The share
// is any Int here, since passing a negative one as a Size would panic too.
pub fn Policy.checked(
  shortest_rest: Duration = defaults.shortest_rest,
  earned_percent: Int = defaults.earned_percent,
  longest_earned_rest: Duration = defaults.longest_earned_rest,
  quiet_period: Duration = defaults.quiet_period,
  longest_rest: Duration = defaults.longest_rest,
  max_resting: Int = defaults.max_resting,
) -> Policy fails InvalidPolicy {
  claim never panics
  claim if succeeds {
    result.shortest_rest == shortest_rest
      and result.earned_percent == earned_percent
      and result.longest_earned_rest == longest_earned_rest
      and result.quiet_period == quiet_period
      and result.longest_rest == longest_rest
      and result.max_resting == max_resting
  }

  claim if fails broken {
    match broken {
      :shortest_rest_not_positive => shortest_rest <= 0s
      :shortest_rest_over_longest_earned_rest => shortest_rest > longest_earned_rest
      :longest_earned_rest_over_longest_rest => longest_earned_rest > longest_rest
      :earned_percent_out_of_range => earned_percent < 0 or earned_percent > 1 << 56
      :quiet_period_negative => quiet_period < 0s
      :max_resting_not_positive => max_resting < 1
    }
  }

  if shortest_rest <= 0s { fail :shortest_rest_not_positive }
  if shortest_rest > longest_earned_rest { fail :shortest_rest_over_longest_earned_rest }
  if longest_earned_rest > longest_rest { fail :longest_earned_rest_over_longest_rest }
  if quiet_period < 0s { fail :quiet_period_negative }
  if max_resting < 1 { fail :max_resting_not_positive }

  Policy {
    shortest_rest,
    earned_percent: Size.of(earned_percent) else fail :earned_percent_out_of_range,
    longest_earned_rest,
    quiet_period,
    longest_rest,
    max_resting,
  }
}

// Returns how long a name rests if nobody looks it up.
pub fn Policy.earned_rest(self, held_for: Duration) -> Duration {
  require held_for >= 0s

  claim @shortest_rest <= result <= @longest_earned_rest
  claim result.micros() == min(
    @shortest_rest.micros() + held_for.micros() * @earned_percent / 100,
    @longest_earned_rest.micros(),
  )

  // The product can be too large for a Duration, even when the share isn't.
  share = i128(held_for.micros()) * i128(@earned_percent) / 100
  room = @longest_earned_rest - @shortest_rest
  if share >= i128(room.micros()) {
    @longest_earned_rest
  } else {
    @shortest_rest + Int(share) * 1us
  }
}

pub proof fn holding_longer_never_earns_less(policy: Policy, shorter: Duration, longer: Duration) {
  require 0s <= shorter <= longer

  claim policy.earned_rest(shorter) <= policy.earned_rest(longer)
}

// So a released name always rests, and an owner can always give up a name in the end.
pub proof fn no_policy_turns_a_rule_off(policy: Policy) {
  claim policy.earned_rest(0s) > 0s and policy.longest_earned_rest <= policy.longest_rest
  claim policy.quiet_period >= 0s and policy.max_resting >= 1
}
