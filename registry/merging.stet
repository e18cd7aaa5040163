// Merging one account into another.

part of cooling

// Moves every name that `duplicate` holds or has resting to `into`, and forgets `duplicate`. The
// caller has to have checked that one person owns both. It's only refused if the two have more
// names resting than the cap allows one owner.
pub fn Registry.merge_account(edit self, duplicate: Str, into: Str, now: Moment) fails Refusal {
  claim fails == (old self).is_too_full_to_merge(duplicate, into, now)
  claim if fails refusal {
    refusal is :no_room_until(until) and every time: Moment {
      (old self).is_too_full_to_merge(duplicate, into, time) == (time < until)
    }
  }

  claim if fails or duplicate == into or not (old self).mentions(duplicate) {
    identical(self, old self)
  } else {
    not @mentions(duplicate)
  }

  claim every name: Name {
    if succeeds and (old self).belongs_to_either(duplicate, into, name) {
      has_moved(old self, self, into, name)
        or has_made_room_to_merge(old self, self, duplicate, into, name, now)
    } else {
      is_untouched(old self, self, name)
    }
  }

  // It retires no more rests than it has to.
  claim if succeeds and duplicate != into {
    @rest_count(into)
      == min((old self).rest_count(duplicate) + (old self).rest_count(into), @policy.max_resting)
  }

  // An old name of either account forwards just when either held the name that it led to.
  claim every name: Name, later: Moment {
    if succeeds and later >= now and @is_resting_for(into, name, later) {
      successor = (old self).successor(name)
      is_held = successor is some(target) and (old self).is_held_by_either(duplicate, into, target)
      @forwards_to(name, later) == if is_held { successor } else { none }
    }
  }

  // Nobody else's names change, even in where they forward.
  claim every name: Name, time: Moment {
    (old self).belongs_to_either(duplicate, into, name)
      or @status(name, time) == (old self).status(name, time)
  }

  if duplicate == into { return }

  @make_room_to_merge(duplicate, into, now)
  @move_rests(duplicate, into)
  @move_holds(duplicate, into)
}

fn Registry.move_rests(edit self, duplicate: Str, into: Str) {
  proved require duplicate != into
  proved require @rest_count(duplicate) + @rest_count(into) <= @policy.max_resting

  claim @policy == old @policy and not @released_by.has(duplicate)
  claim @rest_count(into) == (old self).rest_count(duplicate) + (old self).rest_count(into)
  claim (old @released_by).has(duplicate) or identical(self, old self)
  claim every name: Name {
    if (old self).rest_end(duplicate, name) is not none {
      has_moved(old self, self, into, name)
    } else {
      is_untouched(old self, self, name)
    }
  }

  released = @released_by.swap_remove(duplicate) else return
  set_owners(edit @entries, released, into)
  @released_by.get_or_insert(into, Set()).add_all(released)
}

fn Registry.move_holds(edit self, duplicate: Str, into: Str) {
  proved require duplicate != into

  claim @policy == old @policy and identical(@released_by, old @released_by)
  claim not @held_by.has(duplicate)
  claim (old @held_by).has(duplicate) or identical(self, old self)
  claim every name: Name {
    if (old self).holder(name) == duplicate {
      has_moved(old self, self, into, name)
    } else {
      is_untouched(old self, self, name)
    }
  }

  held = @held_by.swap_remove(duplicate) else return
  set_owners(edit @entries, held, into)
  @held_by.get_or_insert(into, Set()).add_all(held)
}

fn set_owners(edit entries: Map<Name, Entry>, moving: Set<Name>, owner: Str) {
  proved require every name in moving { entries.has(name) }

  claim every name: Name {
    entries.get(name)
      == if moving.has(name) {
        with_owner((old entries).get(name), owner)
      } else {
        (old entries).get(name)
      }
  }

  for name in moving {
    invariant every other: Name {
      entries.get(other)
        == if moving.has(other) and not _rest.has(other) {
          with_owner((old entries).get(other), owner)
        } else {
          (old entries).get(other)
        }
    }

    entries[name].set_owner(owner)
  }
}

fn Entry.set_owner(edit self, owner: Str) {
  match edit self {
    :held(hold) => {
      hold.owner = owner
      if edit hold.interrupted is some(earlier) { earlier.last_owner = owner }
    }
    :released(rest) => rest.last_owner = owner
    :retired(_) => {}
  }
}
