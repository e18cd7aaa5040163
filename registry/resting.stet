// A rest that's under way: lookups extend it, and a sweep forgets it once it has ended.

part of cooling

// Call this when something arrives for a name, such as a message or a visit. If the name is resting
// or retired, it's still in use, so its rest may be extended. Returns its status after that.
pub fn Registry.look_up(edit self, name: Name, now: Moment) -> Status {
  claim result == @status(name, now) and @latest_end(name) == (old self).latest_end(name)
  claim every other: Name, time: Moment {
    other == name or @status(other, time) == (old self).status(other, time)
  }

  claim every other: Name { other == name or is_untouched(old self, self, other) }

  claim if (old self).status(name, now) is :resting(before) {
    result is :resting(after)
      and after == Resting { ..before, until: after.until }
      and before.until <= after.until <= max(before.until, now + @policy.quiet_period)
      and after.until >= min(now + @policy.quiet_period, @latest_end(name) else now)
      and @time_held(name, now) == (old self).time_held(name, now)
      and @successor(name) == (old self).successor(name)
  } else if (old self).status(name, now) is :retired(before) {
    result is :retired(after)
      and before.until <= after.until <= max(before.until, now + @policy.quiet_period)
      and after.until >= min(now + @policy.quiet_period, @latest_end(name) else now)
  } else {
    identical(self, old self)
  }

  edit entry = @entries.get(name) else return :free
  match edit entry {
    :released(rest) => rest.until = end_after_lookup(@policy, rest.since, rest.until, now)
    :retired(retirement) => {
      retirement.until = end_after_lookup(@policy, retirement.since, retirement.until, now)
    }
    :held(_) => {}
  }

  @status(name, now)
}

// Returns when a rest ends once it has been looked up. One that has already ended stays so.
fn end_after_lookup(policy: Policy, since: Moment, until: Moment, now: Moment) -> Moment {
  if now >= until { return until }

  wanted = min(now + policy.quiet_period, since + policy.longest_rest)
  max(until, wanted)
}

// Forgets the rests that have ended, and returns how many there were. A name is free as soon as its
// rest ends, but it stays in memory and in the saved bytes until it's swept or taken. So this is
// what erases an old name, unless another rest still leads to it. It visits every name.
pub fn Registry.sweep(edit self, now: Moment) -> Size {
  claim every name: Name {
    @entries.has(name) == ((old self).status(name, now) is not :free)
  }

  claim every name: Name, later: Moment {
    if later >= now { @status(name, later) == (old self).status(name, later) }
  }

  claim every name: Name {
    (old self).status(name, now) is :free or is_untouched(old self, self, name)
  }

  ended = @entries.keys().filter(name => @status(name, now) is :free)
  for at, name in ended {
    invariant every other: Name {
      @entries.get(other) == if ended[..at].has(other) { none } else { (old @entries).get(other) }
    }

    @forget_rest(name)
  }

  ended.size
}
