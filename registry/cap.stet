// The cap on an owner's resting names, and making room under it.

part of cooling

// Makes sure that an owner can have one more rest, by retiring one that has ended if need be. It
// isn't just forgotten, which would cut it short if this date were too late.
fn Registry.make_room(edit self, owner: Str, now: Moment) fails Refusal {
  claim fails == (old self).is_at_cap(owner, now)
  claim if fails refusal {
    refusal is :no_room_until(until) and (old self).is_at_cap_until(owner, now, until)
  }

  claim if succeeds {
    @policy == old @policy and @has_room(owner)
  } else {
    identical(self, old self)
  }

  claim every name: Name {
    is_untouched(old self, self, name) or has_made_room(old self, self, owner, name, now)
  }

  released = @released_by.get(owner) else return
  if released.size < @policy.max_resting { return }

  (first, until) = @first_to_end(released) else panic("the cap is at least 1")
  if now < until { fail :no_room_until(until) }
  @retire_rest(first)
}

// Returns the name whose rest ends first, and when.
fn Registry.first_to_end(self, released: Set<Name>) -> (Name, Moment)? {
  proved require every name in released { @entries.get(name) is some(:released(_)) }

  claim (result is none) == released.is_empty()
  claim if result is some((first, until)) {
    released.has(first)
      and @entries.get(first) is some(:released(earliest))
      and earliest.until == until
      and every name in released {
        @entries.get(name) is some(:released(rest)) and until <= rest.until
      }
  }

  var first: (Name, Moment)? = none
  for name in released {
    :released(rest) = @entries[name] else panic("the name was released")
    if first is some((_, until)) and until <= rest.until { continue }
    first = (name, rest.until)
  }

  first
}

// Makes sure that two owners' rests fit under one cap, by retiring some that have ended if need be.
fn Registry.make_room_to_merge(edit self, duplicate: Str, into: Str, now: Moment) fails Refusal {
  proved require duplicate != into

  spec total = (old self).rest_count(duplicate) + (old self).rest_count(into)

  claim fails == (old self).is_too_full_to_merge(duplicate, into, now)
  claim if fails refusal {
    refusal is :no_room_until(until) and every time: Moment {
      (old self).is_too_full_to_merge(duplicate, into, time) == (time < until)
    }
  }

  claim if fails or total <= @policy.max_resting {
    identical(self, old self)
  } else {
    @policy == old @policy and @rest_count(duplicate) + @rest_count(into) == @policy.max_resting
  }

  claim every name: Name {
    is_untouched(old self, self, name)
      or has_made_room_to_merge(old self, self, duplicate, into, name, now)
  }

  rests = @rests_by_end(duplicate, into)
  excess = rests.size - @policy.max_resting
  if excess <= 0 { return }

  fits_at = rests[excess - 1].until
  prove every time: Moment {
    @is_too_full_to_merge(duplicate, into, time) == (time < fits_at)
  } by {
    ends_after(rests, excess - 1, time)
  }

  if now < fits_at { fail :no_room_until(fits_at) }
  for at in 0..excess {
    invariant @policy == old @policy and @rest_count(duplicate) + @rest_count(into) == total - at
    invariant every i in at..rests.size { is_untouched(old self, self, rests[i].name) }
    invariant every i in 0..at { has_retired_rest(old self, self, rests[i].name) }
    invariant every name: Name {
      is_untouched(old self, self, name) or any i in 0..at { rests[i].name == name }
    }

    @retire_rest(rests[at].name)
  }
}

proof fn ends_after(rests: [RestEnd], at: Int, time: Moment) {
  require 0 <= at < rests.size
  require every i in 0..rests.size {
    every j in 0..i { rests[j].until <= rests[i].until }
  }

  claim (rests.count(rest => time < rest.until) >= rests.size - at) == (time < rests[at].until)

  count_join(rests[..at], rests[at..], rest => time < rest.until)
  count_join(rests[..at + 1], rests[at + 1..], rest => time < rest.until)
}

fn Registry.rests_by_end(self, duplicate: Str, into: Str) -> List<RestEnd> {
  proved require duplicate != into

  claim result.size == @rest_count(duplicate) + @rest_count(into)
  claim result.all_distinct(rest => rest.name)
  claim every i in 0..result.size {
    every j in 0..i { result[j].until <= result[i].until }
  }

  claim every rest in result {
    @rest_end(duplicate, rest.name) == rest.until or @rest_end(into, rest.name) == rest.until
  }

  claim every name: Name {
    if @rest_end(duplicate, name) is not none or @rest_end(into, name) is not none {
      any rest in result { rest.name == name }
    }
  }

  claim every time: Moment {
    result.count(rest => time < rest.until)
      == @resting_names(duplicate, time).size + @resting_names(into, time).size
  }

  var rests = @rest_ends(duplicate) + @rest_ends(into)
  rests.sort_by_int(rest => rest.until.micros())
  rests
}

data RestEnd { name: Name, until: Moment }

// Returns all of an owner's rests, including those that have ended.
fn Registry.rest_ends(self, owner: Str) -> List<RestEnd> {
  claim result.size == @rest_count(owner) and result.all_distinct(rest => rest.name)
  claim every rest in result { @rest_end(owner, rest.name) == rest.until }
  claim every name: Name {
    @rest_end(owner, name) is none or any rest in result { rest.name == name }
  }

  claim every time: Moment {
    result.count(rest => time < rest.until) == @resting_names(owner, time).size
  }

  released = @released_by.get(owner) else return []
  released.keys().map(name => {
    :released(rest) = @entries[name] else panic("the name was released")
    RestEnd { name, until: rest.until }
  })
}

fn Registry.retire_rest(edit self, name: Name) {
  proved require @entries.get(name) is some(:released(_))

  claim @policy == old @policy and has_retired_rest(old self, self, name)
  claim every other: Name { other == name or is_untouched(old self, self, other) }
  claim every owner: Text {
    @rest_count(owner) == (old self).rest_count(owner) - Int((old self).belongs_to(owner, name))
  }

  some(:released(rest)) = @entries.get(name) else panic("the name was released")
  unlist(edit @released_by, rest.last_owner, name)
  @entries[name] = :retired(Retirement { since: rest.since, until: rest.until })
}
