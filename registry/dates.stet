// Refusing to end a hold with a date that's too early.

part of cooling

// Returns why an owner can't give up a name, apart from the cap, or none if they can.
fn Registry.give_up_refusal(self, owner: Str, name: Name, now: Moment) -> Refusal? {
  claim if @holder(name) != owner {
    result is some(:not_yours)
  } else if @is_too_early(name, now) {
    result is some(:too_early_until(until)) and @is_too_early_until(name, until)
  } else {
    result is none and every later: Moment { later < now or not @is_too_early(name, later) }
  }

  some(:held(hold)) = @entries.get(name) else return :not_yours
  if hold.owner != owner { return :not_yours }

  earliest = hold.first_date_to_give_up(@policy)
  if now < earliest { :too_early_until(earliest) } else { none }
}

// Returns the first date on which a hold may end. A request from before it began can't be about it.
fn Hold.first_date_to_give_up(self, policy: Policy) -> Moment {
  earlier = @interrupted else return @since

  // A rest has to end within the longest rest of its date, and cutting the interrupted one down to
  // that could leave it over already.
  max(@since, earlier.until - policy.longest_rest)
}

// Returns why an owner can't give up all of the names that they hold, or none if they can.
fn Registry.closing_refusal(self, owner: Str, now: Moment) -> Refusal? {
  claim (result is not none) == @is_too_early_to_close(owner, now)
  claim if result is some(refusal) {
    refusal is :too_early_until(until)
      and every time: Moment { @is_too_early_to_close(owner, time) == (time < until) }
  }

  held = try @held_by.get(owner)
  var earliest = now
  for name in held {
    invariant earliest >= now
    invariant every other in held {
      _rest.has(other) or every time: Moment { time < earliest or not @is_too_early(other, time) }
    }

    invariant earliest == now or any other in held { @is_too_early_until(other, earliest) }

    if @give_up_refusal(owner, name, now) is some(:too_early_until(until)) {
      earliest = max(earliest, until)
    }
  }

  if now < earliest { :too_early_until(earliest) } else { none }
}
