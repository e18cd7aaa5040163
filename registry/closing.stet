// Closing an account.

part of cooling

// Retires every name that an owner holds or has resting, and forgets the owner. It can't be undone.
// Returns those of the names that aren't free yet, each with when its rest is due to end.
pub fn Registry.close_account(edit self, owner: Str, now: Moment) -> Map<Name, Moment>
    fails Refusal {
  claim fails == (old self).is_too_early_to_close(owner, now)
  claim if fails refusal {
    refusal is :too_early_until(until) and every time: Moment {
      (old self).is_too_early_to_close(owner, time) == (time < until)
    }
  }

  claim if succeeds { not @mentions(owner) } else { identical(self, old self) }
  claim every name: Name {
    if succeeds and (old self).belongs_to(owner, name) {
      has_retired_on_closing(old self, self, name, now)
    } else {
      is_untouched(old self, self, name)
    }
  }

  claim every name: Name {
    if succeeds {
      if (old self).belongs_to(owner, name) and @status(name, now) is :retired(retired) {
        result.get(name) == retired.until
      } else {
        not result.has(name)
      }
    }
  }

  // Nobody else's names change, even in where they forward.
  claim every name: Name, time: Moment {
    (old self).belongs_to(owner, name) or @status(name, time) == (old self).status(name, time)
  }

  if @closing_refusal(owner, now) is some(refusal) { fail refusal }

  // The rests that have ended go too, since they name the owner. They aren't just forgotten, which
  // would cut them short if this date were too late.
  held = @held_by.swap_remove(owner) else Set()
  released = @released_by.swap_remove(owner) else Set()
  theirs = held.union(released)
  var ends = Map<Name, Moment>()
  prove every name: Name { theirs.has(name) == (old self).belongs_to(owner, name) }
  for name in theirs {
    invariant every other: Name {
      if theirs.has(other) and not _rest.has(other) {
        (old @entries).get(other) is some(entry)
          and @entries.get(other) is some(:retired(done))
          and done == entry.retirement(@policy, now)
          and ends.get(other) == if now < done.until { done.until } else { none }
      } else {
        @entries.get(other) == (old @entries).get(other) and not ends.has(other)
      }
    }

    retirement = @entries[name].retirement(@policy, now)
    @entries[name] = :retired(retirement)
    if now < retirement.until { ends[name] = retirement.until }
  }

  ends
}
