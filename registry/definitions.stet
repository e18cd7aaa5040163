// The terms in which the claims are written. None of this is built, and it's kept apart from the
// code that it checks, so that one slip can't change both. Each term comes before those that use
// it.
//
// A user's own claims can name any term that's `pub`, so those have to keep their names and
// meanings.

part of cooling

// ---- What a registry stores about a name ----

// How long a name's latest owner has held it, counting the holds before each time they reclaimed
// it.
pub spec fn Registry.time_held(self, name: Name, now: Moment) -> Duration {
  match @entries.get(name) {
    some(:held(hold)) => {
      this_hold = if now > hold.since { now - hold.since } else { 0s }
      if hold.interrupted is some(earlier) { earlier.held_for + this_hold } else { this_hold }
    }
    some(:released(rest)) => rest.held_for
    some(:retired(_)) | none => 0s
  }
}

// When a held name's rest was due to end, if its owner reclaimed it.
pub spec fn Registry.interrupted_end(self, name: Name) -> Moment? {
  if @entries.get(name) is some(:held(hold)) { hold.interrupted?.until } else { none }
}

// When a rest of an owner's ends or ended, if a name has one.
pub spec fn Registry.rest_end(self, owner: Str, name: Name) -> Moment? {
  if @entries.get(name) is some(:released(rest)) and rest.last_owner == owner {
    rest.until
  } else {
    none
  }
}

// The moment beyond which no lookup can extend a name's rest.
pub spec fn Registry.latest_end(self, name: Name) -> Moment? {
  match @entries.get(name) {
    some(:released(rest)) => rest.since + @policy.longest_rest
    some(:retired(retirement)) => retirement.since + @policy.longest_rest
    some(:held(_)) | none => none
  }
}

pub spec fn Registry.successor(self, name: Name) -> Name? {
  if @entries.get(name) is some(:released(rest)) { rest.successor } else { none }
}

// A name has been retired, though its rest may have ended.
pub spec fn Registry.is_retired(self, name: Name) -> Bool {
  @entries.get(name) is some(:retired(_))
}

pub spec fn Registry.is_retired_until(self, name: Name, until: Moment) -> Bool {
  @is_retired(name) and every time: Moment {
    @status(name, time) == if time < until { :retired(Retired { until }) } else { :free }
  }
}

// ---- Whose a name is ----

pub spec fn Registry.is_held_since(self, owner: Str, name: Name, since: Moment) -> Bool {
  @status(name, since) is :held(holding) and holding.owner == owner and holding.since == since
}

pub spec fn Registry.is_held_by_either(self, duplicate: Str, into: Str, name: Name) -> Bool {
  @holder(name) == duplicate or @holder(name) == into
}

pub spec fn Registry.is_resting_for(self, owner: Str, name: Name, now: Moment) -> Bool {
  @status(name, now) is :resting(resting) and resting.last_owner == owner
}

pub spec fn Registry.is_open_to(self, owner: Str, name: Name, now: Moment) -> Bool {
  @status(name, now) is :free or @is_resting_for(owner, name, now)
}

// An owner holds a name, or it has a rest of theirs, which may have ended.
pub spec fn Registry.belongs_to(self, owner: Str, name: Name) -> Bool {
  @holder(name) == owner or @entries.get(name) is some(:released(rest)) and rest.last_owner == owner
}

pub spec fn Registry.belongs_to_either(self, duplicate: Str, into: Str, name: Name) -> Bool {
  @belongs_to(duplicate, name) or @belongs_to(into, name)
}

// These are all the places in which a registry keeps an id.
pub spec fn Registry.mentions(self, owner: Str) -> Bool {
  @held_by.has(owner) or @released_by.has(owner) or any _, entry in @entries {
    match entry {
      :held(hold) => hold.owner == owner or hold.interrupted?.last_owner == owner
      :released(rest) => rest.last_owner == owner
      :retired(_) => false
    }
  }
}

// ---- What a call leaves alone ----

// All that's stored about a name is as it was, including what no query shows yet.
pub spec fn is_untouched(before: Registry, after: Registry, name: Name) -> Bool {
  after.entries.get(name) == before.entries.get(name)
}

// From now on, a name's status is what it would have been without an owner's call, except that the
// owner's own resting names may forward somewhere else. Each call has another claim that says
// where.
pub spec fn is_undisturbed(
  before: Registry,
  after: Registry,
  owner: Str,
  name: Name,
  now: Moment,
) -> Bool {
  every later: Moment {
    if later < now {
      true
    } else if before.is_resting_for(owner, name, later) {
      after.is_resting_for(owner, name, later)
        and after.free_at(name, later) == before.free_at(name, later)
    } else {
      after.status(name, later) == before.status(name, later)
    }
  }
}

// A name that was held either still is, or rests for its holder or is retired. That lasts until the
// shortest rest after they took it, and until the end of any rest that they reclaimed it from.
pub spec fn is_held_or_protected(before: Registry, after: Registry, name: Name) -> Bool {
  some(:held(hold)) = before.entries.get(name) else return true
  is_untouched(before, after, name) or every time: Moment {
    if time < hold.since + before.policy.shortest_rest
        or hold.interrupted is some(earlier) and time < earlier.until {
      after.is_resting_for(hold.owner, name, time) or after.status(name, time) is :retired(_)
    }
  }
}

// A name that had a rest is now held, or else still isn't free at any time in that rest, and has
// the same limit on how far lookups can extend it.
pub spec fn is_taken_or_rests_on(before: Registry, after: Registry, name: Name) -> Bool {
  limit = before.latest_end(name) else return true
  after.holder(name) is not none
    or after.latest_end(name) == limit and every time: Moment {
      before.status(name, time) is :free or after.status(name, time) is not :free
    }
}

// ---- Taking a name, and giving it up ----

// An owner now holds a name. If it was resting, the hold takes over its time held and the end of
// its rest. Otherwise it starts afresh.
pub spec fn has_begun_hold(
  before: Registry,
  after: Registry,
  owner: Str,
  name: Name,
  now: Moment,
) -> Bool {
  after.is_held_since(owner, name, now)
    and if before.status(name, now) is :resting(resting) {
      after.time_held(name, now) == before.time_held(name, now)
        and after.interrupted_end(name) == resting.until
    } else {
      after.time_held(name, now) == 0s and after.interrupted_end(name) is none
    }
}

// When a held name's rest would end if it were given up now, and nobody looked it up.
pub spec fn Registry.due_end(self, name: Name, now: Moment) -> Moment {
  earned_end = now + @policy.earned_rest(@time_held(name, now))
  interrupted_end = @interrupted_end(name) else earned_end
  max(earned_end, interrupted_end)
}

// A name that was held is now resting for its holder, for exactly as long as it's due.
pub spec fn has_begun_rest(
  before: Registry,
  after: Registry,
  name: Name,
  now: Moment,
  until: Moment,
) -> Bool {
  before.status(name, now) is :held(holding)
    and holding.since <= now
    and after.free_at(name, now) == until
    and after.latest_end(name) == now + before.policy.longest_rest
    and (until == now or after.is_resting_for(holding.owner, name, now))
    and now + before.policy.earned_rest(now - holding.since)
      <= until
      <= now + before.policy.longest_rest
    and until == before.due_end(name, now)
    and after.time_held(name, now) == before.time_held(name, now)
}

// ---- Dates that are too early ----

// A name's hold began after `now`, or the rest that it's due would end more than the longest rest
// after that.
pub spec fn Registry.is_too_early(self, name: Name, now: Moment) -> Bool {
  (@status(name, now) is :held(holding) and now < holding.since)
    or @due_end(name, now) > now + @policy.longest_rest
}

// Every date before `until` is too early to give up a held name, and no other date is.
pub spec fn Registry.is_too_early_until(self, name: Name, until: Moment) -> Bool {
  every time: Moment { @is_too_early(name, time) == (time < until) }
}

pub spec fn Registry.is_too_early_to_close(self, owner: Str, now: Moment) -> Bool {
  any name: Name { @holder(name) == owner and @is_too_early(name, now) }
}

// ---- Forwarding ----

// A name that's resting for an owner forwards to `target` whenever they hold that.
pub spec fn Registry.leads_to(self, owner: Str, name: Name, target: Name, now: Moment) -> Bool {
  @is_resting_for(owner, name, now) and @successor(name) == target
}

spec fn redirected(entry: Entry?, owner: Str, from: Name, to: Name) -> Entry? {
  if entry is some(:released(rest)) and rest.last_owner == owner and rest.successor == from {
    Entry.released(Rest { ..rest, successor: to })
  } else {
    entry
  }
}

// The same, except that an owner's rest that led to `from` now leads to `to`.
pub spec fn is_redirected(
  before: Registry,
  after: Registry,
  owner: Str,
  name: Name,
  from: Name,
  to: Name,
) -> Bool {
  after.entries.get(name) == redirected(before.entries.get(name), owner, from, to)
}

// ---- Retiring a name ----

// A name that had a rest is now retired, with the same dates.
pub spec fn has_retired_rest(before: Registry, after: Registry, name: Name) -> Bool {
  before.entries.get(name) is some(:released(rest))
    and after.entries.get(name) is some(:retired(retirement))
    and retirement.since == rest.since
    and retirement.until == rest.until
}

// What a closing does to each of its owner's names. One that was held is now retired for exactly as
// long as a release would have had it rest. One that was resting keeps its end, and the limit on
// how far lookups can move that.
spec fn has_retired_on_closing(before: Registry, after: Registry, name: Name, now: Moment) -> Bool {
  if before.entries.get(name) is some(:released(rest)) {
    after.is_retired_until(name, rest.until) and after.latest_end(name) == before.latest_end(name)
  } else {
    after.is_retired_until(name, before.due_end(name, now))
      and after.latest_end(name) == now + before.policy.longest_rest
  }
}

// The name by which users' claims know `has_retired_on_closing`.
pub spec fn has_retired(before: Registry, after: Registry, name: Name, now: Moment) -> Bool {
  has_retired_on_closing(before, after, name, now)
}

// ---- The cap ----

// How many rests an owner has, including those that have ended.
pub spec fn Registry.rest_count(self, owner: Str) -> Int {
  if @released_by.get(owner) is some(released) { released.size } else { 0 }
}

spec fn Registry.has_room(self, owner: Str) -> Bool {
  if @released_by.get(owner) is some(released) { released.size < @policy.max_resting } else { true }
}

pub spec fn Registry.is_at_cap(self, owner: Str, now: Moment) -> Bool {
  @resting_names(owner, now).size >= @policy.max_resting
}

// If nothing else happens, an owner is at the cap from `now`, and has room from the moment `until`.
pub spec fn Registry.is_at_cap_until(self, owner: Str, now: Moment, until: Moment) -> Bool {
  now < until and @is_at_cap(owner, until - 1us) and not @is_at_cap(owner, until)
}

// Two accounts have more names resting between them than one may have.
pub spec fn Registry.is_too_full_to_merge(self, duplicate: Str, into: Str, now: Moment) -> Bool {
  duplicate != into
    and @resting_names(duplicate, now).size + @resting_names(into, now).size > @policy.max_resting
}

// A rest of either owner's, which had ended by `now`, has been retired with the same dates, and so
// has each of theirs that ends sooner. The two owners may be the same.
spec fn has_given_way(
  before: Registry,
  after: Registry,
  one: Str,
  another: Str,
  name: Name,
  now: Moment,
) -> Bool {
  (before.rest_end(one, name) else before.rest_end(another, name)) is some(until)
    and until <= now
    and has_retired_rest(before, after, name)
    and every other: Name {
      if (before.rest_end(one, other) else before.rest_end(another, other)) is some(other_end) {
        until <= other_end or after.is_retired(other)
      }
    }
}

// An owner had no room for another rest, so this one has given way. No other rest of theirs has.
pub spec fn has_made_room(
  before: Registry,
  after: Registry,
  owner: Str,
  name: Name,
  now: Moment,
) -> Bool {
  not before.has_room(owner)
    and has_given_way(before, after, owner, owner, name, now)
    and every other: Name {
      if other != name and before.rest_end(owner, other) is not none {
        after.rest_end(owner, other) is not none
      }
    }
}

// Two accounts' rests didn't all fit under the cap, so this one has given way.
pub spec fn has_made_room_to_merge(
  before: Registry,
  after: Registry,
  duplicate: Str,
  into: Str,
  name: Name,
  now: Moment,
) -> Bool {
  before.rest_count(duplicate) + before.rest_count(into) > before.policy.max_resting
    and has_given_way(before, after, duplicate, into, name, now)
}

// ---- Merging ----

spec fn with_owner(entry: Entry?, owner: Str) -> Entry? {
  match entry {
    some(:held(hold)) => {
      interrupted: Interrupted? = if hold.interrupted is some(earlier) {
        Interrupted { ..earlier, last_owner: owner }
      } else {
        none
      }

      Entry.held(Hold { ..hold, owner, interrupted })
    }
    some(:released(rest)) => Entry.released(Rest { ..rest, last_owner: owner })
    some(:retired(_)) | none => entry
  }
}

// All that's stored about a name is as it was, except that its owner is now `into`.
pub spec fn has_moved(before: Registry, after: Registry, into: Str, name: Name) -> Bool {
  after.entries.get(name) == with_owner(before.entries.get(name), into)
}
