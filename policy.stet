// How long names rest, and how many of them one owner may have resting.

const day = 24h

pub data Policy {
  // Every released name rests for at least this long.
  shortest_rest: Duration = day * 7,
  // On top of that, it earns this share of the time for which it was held.
  earned_percent: Size = 10,
  // Holding a name earns no rest longer than this.
  longest_earned_rest: Duration = day * 90,
  // A lookup keeps a resting name resting for this long afterward. With 0s, lookups do nothing.
  quiet_period: Duration = day * 14,
  // No rest is longer than this, however often the name is looked up.
  longest_rest: Duration = day * 180,
  // How many names one owner may have resting at once.
  max_resting: Int = 5,
}
  where 0s < shortest_rest <= longest_earned_rest <= longest_rest
    and quiet_period >= 0s
    and max_resting >= 1

// Returns how long a name rests if nobody looks it up.
pub fn Policy.earned_rest(self, held_for: Duration) -> Duration {
  require held_for >= 0s

  claim @shortest_rest <= result <= @longest_earned_rest
  claim result.micros() == min(
    @shortest_rest.micros() + held_for.micros() * @earned_percent / 100,
    @longest_earned_rest.micros(),
  )

  // The product can be too large for a Duration, even when the share isn't.
  share = i128(held_for.micros()) * i128(@earned_percent) / 100
  room = @longest_earned_rest - @shortest_rest
  if share >= i128(room.micros()) {
    @longest_earned_rest
  } else {
    @shortest_rest + Int(share) * 1us
  }
}

pub proof fn holding_longer_never_earns_less(policy: Policy, shorter: Duration, longer: Duration) {
  require 0s <= shorter <= longer

  claim policy.earned_rest(shorter) <= policy.earned_rest(longer)
}

// So a released name always rests, and an owner can always give up a name in the end.
pub proof fn no_policy_turns_a_rule_off(policy: Policy) {
  claim policy.earned_rest(0s) > 0s and policy.longest_earned_rest <= policy.longest_rest
  claim policy.quiet_period >= 0s and policy.max_resting >= 1
}
