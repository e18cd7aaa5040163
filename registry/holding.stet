// Taking a name and giving it up, by a claim, a release or a rename.

part of cooling

// Gives an owner a name that's free, or one of their own that's resting.
pub fn Registry.claim(edit self, owner: Str, name: Name, now: Moment) fails Refusal {
  claim succeeds == (old self).is_open_to(owner, name, now)
  claim if fails refusal { refusal == (old self).claim_refusal(owner, name, now) }
  claim if succeeds {
    has_begun_hold(old self, self, owner, name, now)
  } else {
    identical(self, old self)
  }

  claim every other: Name {
    other == name or is_undisturbed(old self, self, owner, other, now)
  }

  claim every other: Name { other == name or is_untouched(old self, self, other) }

  // The owner's old names that led to this one forward to it again, and no others change.
  claim every other: Name, time: Moment {
    if succeeds and other != name {
      resumes = (old self).leads_to(owner, other, name, time)
      @forwards_to(other, time) == if resumes { name } else { (old self).forwards_to(other, time) }
    }
  }

  if @claim_refusal(owner, name, now) is some(refusal) { fail refusal }
  @start_hold(owner, name, now)
}

// Gives up a name, and returns when its rest is due to end.
pub fn Registry.release(edit self, owner: Str, name: Name, now: Moment) -> Moment fails Refusal {
  claim succeeds
    == ((old self).holder(name) == owner
      and not (old self).is_too_early(name, now)
      and not (old self).is_at_cap(owner, now))
  claim if fails refusal {
    if (old self).holder(name) != owner {
      refusal is :not_yours
    } else if (old self).is_too_early(name, now) {
      refusal is :too_early_until(until) and (old self).is_too_early_until(name, until)
    } else {
      refusal is :no_room_until(until) and (old self).is_at_cap_until(owner, now, until)
    }
  }

  claim if succeeds {
    has_begun_rest(old self, self, name, now, result)
      and @forwards_to(name, now) is none
      and @successor(name) is none
  } else {
    identical(self, old self)
  }

  claim every other: Name {
    other == name or is_undisturbed(old self, self, owner, other, now)
  }

  claim every other: Name {
    other == name
      or is_untouched(old self, self, other)
      or has_made_room(old self, self, owner, other, now)
  }

  // The names that forwarded to this one now forward nowhere, and no others change.
  claim every other: Name, later: Moment {
    if succeeds and later >= now {
      target = (old self).forwards_to(other, later)
      @forwards_to(other, later) == if target == name { none } else { target }
    }
  }

  if @give_up_refusal(owner, name, now) is some(refusal) { fail refusal }
  @make_room(owner, now)
  @start_rest(name, none, now)
}

// Gives up `from` and takes `to`, or else does neither. `from` forwards to `to` while it rests, and
// so does each name that forwarded to `from`. Returns when its rest is due to end.
pub fn Registry.rename(edit self, owner: Str, from: Name, to: Name, now: Moment) -> Moment
    fails Refusal {
  claim succeeds
    == ((old self).holder(from) == owner
      and not (old self).is_too_early(from, now)
      and (old self).is_open_to(owner, to, now)
      and ((old self).is_resting_for(owner, to, now) or not (old self).is_at_cap(owner, now)))
  claim if fails refusal {
    if (old self).holder(from) != owner {
      refusal is :not_yours
    } else if (old self).is_too_early(from, now) {
      refusal is :too_early_until(until) and (old self).is_too_early_until(from, until)
    } else if (old self).claim_refusal(owner, to, now) is some(about_to) {
      refusal == about_to
    } else {
      refusal is :no_room_until(until) and (old self).is_at_cap_until(owner, now, until)
    }
  }

  claim if succeeds {
    has_begun_hold(old self, self, owner, to, now)
      and has_begun_rest(old self, self, from, now, result)
  } else {
    identical(self, old self)
  }

  claim if succeeds and now < result { @forwards_to(from, now) == to }
  claim if succeeds { @successor(from) == to }
  claim every other: Name {
    other == from or other == to or is_undisturbed(old self, self, owner, other, now)
  }

  claim every other: Name {
    fails
      or other == from
      or other == to
      or is_redirected(old self, self, owner, other, from, to)
      or (has_made_room(old self, self, owner, other, now)
        and not (old self).is_resting_for(owner, to, now))
  }

  // The owner's old names that led to either name now forward to `to`, and no others change.
  claim every other: Name, later: Moment {
    if succeeds and later >= now and other != from and other != to {
      target = (old self).forwards_to(other, later)
      follows = target == from or (old self).leads_to(owner, other, to, later)
      @forwards_to(other, later) == if follows { to } else { target }
    }
  }

  if @give_up_refusal(owner, from, now) is some(refusal) { fail refusal }
  if @claim_refusal(owner, to, now) is some(refusal) { fail refusal }

  // Going back to an old name only swaps one rest for another, so it's allowed even at the cap.
  is_going_back = @entries.get(to) is some(:released(rest)) and rest.last_owner == owner
  if not is_going_back { @make_room(owner, now) }

  @start_hold(owner, to, now)
  @redirect(owner, from, to)
  @start_rest(from, to, now)
}

fn Registry.start_hold(edit self, owner: Str, name: Name, now: Moment) {
  proved require @is_open_to(owner, name, now)

  claim @policy == old @policy and has_begun_hold(old self, self, owner, name, now)
  claim every other: Name {
    other == name or @entries.get(other) == (old @entries).get(other)
  }

  claim if (old self).has_room(owner)
      or (old @entries).get(name) is some(:released(rest)) and rest.last_owner == owner {
    @has_room(owner)
  }

  interrupted: Interrupted? = if @entries.get(name) is some(:released(rest)) and now < rest.until {
    Interrupted { last_owner: owner, since: rest.since, until: rest.until, held_for: rest.held_for }
  } else {
    none
  }

  @forget_rest(name)
  @held_by.get_or_insert(owner, Set()).add(name)
  @entries[name] = :held(Hold { owner, since: now, interrupted })
}

// Returns when the rest is due to end.
fn Registry.start_rest(edit self, name: Name, take successor: Name?, now: Moment) -> Moment {
  proved require @holder(name) is some(owner) and @has_room(owner)
  proved require not @is_too_early(name, now)

  claim @policy == old @policy and has_begun_rest(old self, self, name, now, result)
  claim @entries.get(name) is some(:released(begun))
    and begun.successor == old successor
    and begun.until == result
    and begun.last_owner == (old self).holder(name)
  claim every other: Name {
    other == name or @entries.get(other) == (old @entries).get(other)
  }

  some(:held(hold)) = @entries.get(name) else panic("the name is held")
  rest = hold.rest(@policy, successor, now)
  unlist(edit @held_by, rest.last_owner, name)
  @released_by.get_or_insert(rest.last_owner, Set()).add(name)
  @entries[name] = :released(rest)
  rest.until
}
