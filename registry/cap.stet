// The cap on an owner's resting names, and making room under it.
//
// When a release, a rename or a merge would leave an owner with too many rests, the first to end
// give way. The call is refused until they have ended. They're then retired and not just forgotten,
// which would cut them short if the call's date were too late.

part of cooling

// A name that has a rest, and when that ends or ended.
data RestEnd { name: Name, until: Moment }

// Makes sure that an owner can have one more rest.
fn Registry.make_room(edit self, owner: Str, now: Moment) fails Refusal {
  claim fails == (old self).is_at_cap(owner, now)
  claim if fails refusal {
    refusal is :no_room_until(until) and (old self).is_at_cap_until(owner, now, until)
  }

  claim if succeeds {
    @policy == old @policy and @has_room(owner)
  } else {
    identical(self, old self)
  }

  claim every name: Name {
    is_untouched(old self, self, name) or has_made_room(old self, self, owner, name, now)
  }

  // A rest that gives way is over, so from now on no status shows it.
  claim every name: Name, later: Moment {
    if later >= now { @status(name, later) == (old self).status(name, later) }
  }

  released = @released_by.get(owner) else return
  if released.size < @policy.max_resting { return }

  first = @first_to_end(released) else panic("the cap is at least 1")
  @give_way([first], now)
}

// Returns the rest that `rests_by_end` would put first. A release or a rename only needs that one,
// and finding it this way spares them copying and sorting the others.
fn Registry.first_to_end(self, released: Set<Name>) -> RestEnd? {
  proved require every name in released { @entries.get(name) is some(:released(_)) }

  claim (result is none) == released.is_empty()
  claim if result is some(first) {
    released.has(first.name)
      and @entries.get(first.name) is some(:released(earliest))
      and earliest.until == first.until
      and every name in released {
        @entries.get(name) is some(:released(rest)) and first.until <= rest.until
      }
  }

  var first: RestEnd? = none
  for name in released {
    :released(rest) = @entries[name] else panic("the name was released")
    if first is some(earliest) and earliest.until <= rest.until { continue }
    first = RestEnd { name, until: rest.until }
  }

  first
}

// Makes sure that two owners' rests fit under one cap.
fn Registry.make_room_to_merge(edit self, duplicate: Str, into: Str, now: Moment) fails Refusal {
  proved require duplicate != into

  spec total = (old self).rest_count(duplicate) + (old self).rest_count(into)

  claim fails == (old self).is_too_full_to_merge(duplicate, into, now)
  claim if fails refusal {
    refusal is :no_room_until(until) and every time: Moment {
      (old self).is_too_full_to_merge(duplicate, into, time) == (time < until)
    }
  }

  claim if fails or total <= @policy.max_resting {
    identical(self, old self)
  } else {
    @policy == old @policy and @rest_count(duplicate) + @rest_count(into) == @policy.max_resting
  }

  claim every name: Name {
    is_untouched(old self, self, name)
      or has_made_room_to_merge(old self, self, duplicate, into, name, now)
  }

  ends = @rests_by_end(duplicate, into)
  excess = ends.size - @policy.max_resting
  if excess <= 0 { return }

  prove every time: Moment {
    @is_too_full_to_merge(duplicate, into, time) == (time < ends[excess - 1].until)
  } by {
    ends_after(ends, excess - 1, time)
  }

  proof split_between_owners(self, ends[..excess], duplicate, into)
  @give_way(ends[..excess], now)
}

// Returns all of two owners' rests, in the order of their ends.
fn Registry.rests_by_end(self, duplicate: Str, into: Str) -> List<RestEnd> {
  proved require duplicate != into

  claim result.size == @rest_count(duplicate) + @rest_count(into)
  claim result.all_distinct(end => end.name)
  claim every i in 0..result.size {
    every j in 0..i { result[j].until <= result[i].until }
  }

  claim every end in result {
    @rest_end(duplicate, end.name) == end.until or @rest_end(into, end.name) == end.until
  }

  claim every name: Name {
    if @rest_end(duplicate, name) is not none or @rest_end(into, name) is not none {
      any end in result { end.name == name }
    }
  }

  claim every time: Moment {
    result.count(end => time < end.until)
      == @resting_names(duplicate, time).size + @resting_names(into, time).size
  }

  var ends = @rest_ends(duplicate) + @rest_ends(into)
  ends.sort_by_int(end => end.until.micros())
  ends
}

// Returns all of an owner's rests, including those that have ended.
fn Registry.rest_ends(self, owner: Str) -> List<RestEnd> {
  claim result.size == @rest_count(owner) and result.all_distinct(end => end.name)
  claim every end in result { @rest_end(owner, end.name) == end.until }
  claim every name: Name {
    @rest_end(owner, name) is none or any end in result { end.name == name }
  }

  claim every time: Moment {
    result.count(end => time < end.until) == @resting_names(owner, time).size
  }

  released = @released_by.get(owner) else return []
  released.keys().map(name => {
    :released(rest) = @entries[name] else panic("the name was released")
    RestEnd { name, until: rest.until }
  })
}

// The rests from `at` on are all still running just when the one at `at` is.
proof fn ends_after(ends: [RestEnd], at: Int, time: Moment) {
  require 0 <= at < ends.size
  require every i in 0..ends.size {
    every j in 0..i { ends[j].until <= ends[i].until }
  }

  claim (ends.count(end => time < end.until) >= ends.size - at) == (time < ends[at].until)

  count_join(ends[..at], ends[at..], end => time < end.until)
  count_join(ends[..at + 1], ends[at + 1..], end => time < end.until)
}

// If each rest is just one owner's or the other's, their two counts add up to all of them.
proof fn split_between_owners(registry: Registry, ends: [RestEnd], one: Str, another: Str) {
  require every end in ends {
    registry.belongs_to(one, end.name) != registry.belongs_to(another, end.name)
  }

  claim ends.size
    == ends.count(end => registry.belongs_to(one, end.name))
      + ends.count(end => registry.belongs_to(another, end.name))

  if ends.size > 0 {
    split_between_owners(registry, ends[..ends.size - 1], one, another)
  }
}

// Retires the rests that have to give way, which are given in the order of their ends. Until the
// last of them has ended, there's no room.
fn Registry.give_way(edit self, ends: [RestEnd], now: Moment) fails Refusal {
  proved require ends.size > 0 and ends.all_distinct(end => end.name)
  proved require every end in ends { @entries.get(end.name) is some(:released(_)) }

  claim fails == (now < ends[ends.size - 1].until)
  claim if fails refusal {
    refusal == :no_room_until(ends[ends.size - 1].until) and identical(self, old self)
  }

  claim @policy == old @policy
  claim if succeeds {
    every end in ends { has_retired_rest(old self, self, end.name) }
  }

  claim every name: Name {
    is_untouched(old self, self, name) or any end in ends { end.name == name }
  }

  claim every owner: Text {
    if succeeds {
      @rest_count(owner)
        == (old self).rest_count(owner) - ends.count(end => (old self).belongs_to(owner, end.name))
    }
  }

  room_at = ends[ends.size - 1].until
  if now < room_at { fail :no_room_until(room_at) }
  for at, end in ends {
    invariant every owner: Text {
      @rest_count(owner)
        == (old self).rest_count(owner)
          - ends[..at].count(done => (old self).belongs_to(owner, done.name))
    }

    invariant every i in at..ends.size { is_untouched(old self, self, ends[i].name) }
    invariant every i in 0..at { has_retired_rest(old self, self, ends[i].name) }

    @retire_rest(end.name)
  }
}

fn Registry.retire_rest(edit self, name: Name) {
  proved require @entries.get(name) is some(:released(_))

  claim @policy == old @policy and has_retired_rest(old self, self, name)
  claim every other: Name { other == name or is_untouched(old self, self, other) }
  claim every owner: Text {
    @rest_count(owner) == (old self).rest_count(owner) - Int((old self).belongs_to(owner, name))
  }

  some(:released(rest)) = @entries.get(name) else panic("the name was released")
  unlist(edit @released_by, rest.last_owner, name)
  @entries[name] = :retired(rest.retirement())
}
