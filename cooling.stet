// A registry of owned names, in which a released name rests before anyone else can have it.
//
// It reads no clock, so each call that depends on the time is given it.

pub module

must not panic

import bytes { Bytes }
import ./name as names
import ./policy as policies

part registry/entries
part registry/dates
part registry/forwarding
part registry/resting
part registry/cap
part registry/closing
part registry/merging
part registry/saving
part registry/definitions

pub type Name = names.Name
pub type Policy = policies.Policy
pub type InvalidPolicy = policies.InvalidPolicy

// An owner is any text that stays the same when they rename, such as an account's id.
pub data Holding { owner: Text, since: Moment }

// A name is free from the moment `until`.
pub data Resting { last_owner: Text, until: Moment, forwards_to: Name? = none }

// A name rests for nobody if its owner has closed their account, or a call that was dated after its
// end needed its room under the cap. It's free from the moment `until`.
pub data Retired { until: Moment }

pub type Status = free | held(Holding) | resting(Resting) | retired(Retired)

pub type Refusal =
  | taken  // Someone else holds the name.
  | already_yours
  | resting_until(Moment)    // The name is resting for someone else, or is retired.
  | not_yours                // The owner doesn't hold the name that they're giving up.
  | no_room_until(Moment)    // The owner would be over the cap, until enough of their rests end.
  | too_early_until(Moment)  // The date is before the hold began, or too long before its rest ends.

pub Refusal is Shown {
  fn text(self) -> Text {
    match self {
      :taken => "that name is taken"
      :already_yours => "you already hold that name"
      :resting_until(until) => "that name is resting until {until}"
      :not_yours => "you don't hold that name"
      :no_room_until(until) => "you have too many names resting, until {until}"
      :too_early_until(until) => {
        "that date is too early to give up the name, which you can do from {until}"
      }
    }
  }
}

pub type Registry {
  pub readonly policy: Policy,
  // Each name has one entry, so it can't have two owners.
  entries: Map<Name, Entry>,
  // The names whose entries are rests, by their last owner. Retired names have none.
  released_by: Map<Text, Set<Name>>,
  // The names whose entries are holds, by their owner.
  held_by: Map<Text, Set<Name>>,
}
  // The three maps agree.
  claim every name, entry in @entries {
    if entry is :released(rest) {
      @released_by.get(rest.last_owner) is some(released) and released.has(name)
    }
  }
  claim every owner, released in @released_by {
    every name in released {
      @entries.get(name) is some(:released(rest)) and rest.last_owner == owner
    }
  }
  claim every name, entry in @entries {
    if entry is :held(hold) { @held_by.get(hold.owner) is some(held) and held.has(name) }
  }
  claim every owner, held in @held_by {
    every name in held {
      @entries.get(name) is some(:held(hold)) and hold.owner == owner
    }
  }
  // No owner is over the cap, and no rest is too long.
  claim every _, released in @released_by { released.size <= @policy.max_resting }
  claim every _, entry in @entries {
    if entry is :released(rest) { rest.until <= rest.since + @policy.longest_rest }
  }
  claim every _, entry in @entries {
    if entry is :retired(rest) { rest.until <= rest.since + @policy.longest_rest }
  }
  // A hold names nobody but its owner, so an id is only kept with that owner's own names.
  claim every _, entry in @entries {
    if entry is :held(hold) and hold.interrupted is some(rest) { rest.last_owner == hold.owner }
  }
  // So that no call can meet those limits by moving them.
  claim every pub method { @policy == old @policy }
  // No call, whatever its date, ends a hold and leaves the name unprotected. A merge moves holds to
  // another id, and claims that it ends none.
  claim every pub method except [merge_account] {
    every name: Name { is_held_or_protected(old self, self, name) }
  }
  // Only a sweep forgets a rest. Whatever its date, no other call frees a name any sooner.
  claim every pub method except [sweep] {
    every name: Name { is_taken_or_rests_on(old self, self, name) }
  }
  // Nothing retires a name but a closing, or a call that needs the room of a rest that's over.
  claim every pub method except [release, rename, close_account, merge_account] {
    every name: Name { (old self).is_retired(name) or not @is_retired(name) }
  }

pub fn Registry.new(policy: Policy = Policy {}) -> Registry {
  claim result.policy == policy
  claim every name: Name, now: Moment { result.status(name, now) is :free }

  Registry { policy, entries: Map(), released_by: Map(), held_by: Map() }
}

// Says what state a name is in. Like every query, it doesn't count as a lookup.
pub fn Registry.status(self, name: Name, now: Moment) -> Status {
  match @entries.get(name) {
    some(:held(hold)) => :held(Holding { owner: hold.owner, since: hold.since })
    some(:released(rest)) if now < rest.until => {
      :resting(Resting {
        last_owner: rest.last_owner,
        until: rest.until,
        forwards_to: @target(rest),
      })
    }
    some(:retired(rest)) if now < rest.until => :retired(Retired { until: rest.until })
    else => :free
  }
}

// Returns who holds a name. Nobody holds one that's resting or retired.
pub fn Registry.holder(self, name: Name) -> Text? {
  claim every now: Moment {
    if @status(name, now) is :held(holding) { result == holding.owner } else { result is none }
  }

  if @entries.get(name) is some(:held(hold)) { hold.owner } else { none }
}

// Returns when anyone may take a name, which is `now` if it's free, or none while it's held.
pub fn Registry.free_at(self, name: Name, now: Moment) -> Moment? {
  claim (result is none) == (@holder(name) is not none)
  claim if result is some(time) {
    time >= now and every later: Moment {
      later < now or (@status(name, later) is :free) == (later >= time)
    }
  }

  match @status(name, now) {
    :free => now
    :held(_) => none
    :resting(resting) => resting.until
    :retired(retired) => retired.until
  }
}

// Returns the names that an owner holds, in no particular order.
pub fn Registry.held_names(self, owner: Str) -> List<Name> {
  claim every name: Name { result.has(name) == (@holder(name) == owner) }
  claim every i in 0..result.size {
    every j in 0..i { result[i] != result[j] }
  }

  held = @held_by.get(owner) else return []
  held.keys()
}

// Returns the names that are resting for an owner, in no particular order.
pub fn Registry.resting_names(self, owner: Str, now: Moment) -> List<Name> {
  claim result.size <= @policy.max_resting
  claim every name: Name { result.has(name) == @is_resting_for(owner, name, now) }
  claim every i in 0..result.size {
    every j in 0..i { result[i] != result[j] }
  }

  // The owner is at the cap just when they have no room, and none of their rests has ended.
  claim (result.size >= @policy.max_resting)
    == (not @has_room(owner)
      and every name in @released_by[owner] { @status(name, now) is :resting(_) })

  released = @released_by.get(owner) else return []
  released.keys().filter(name => @status(name, now) is :resting(_))
}

// Returns why an owner can't have a name, or none if they can.
pub fn Registry.claim_refusal(self, owner: Str, name: Name, now: Moment) -> Refusal? {
  claim (result is none) == @is_open_to(owner, name, now)
  claim if result is some(refusal) {
    match refusal {
      :already_yours => @holder(name) == owner
      :taken => @holder(name) is some(holder) and holder != owner
      :resting_until(until) => @free_at(name, now) == until
      :not_yours | :no_room_until(_) | :too_early_until(_) => false
    }
  }

  match @status(name, now) {
    :held(holding) => if holding.owner == owner { :already_yours } else { :taken }
    :resting(resting) if resting.last_owner != owner => :resting_until(resting.until)
    :retired(retired) => :resting_until(retired.until)
    :resting(_) | :free => none
  }
}

// Gives an owner a name that's free, or one of their own that's resting.
pub fn Registry.claim(edit self, owner: Str, name: Name, now: Moment) fails Refusal {
  claim succeeds == (old self).is_open_to(owner, name, now)
  claim if fails refusal { refusal == (old self).claim_refusal(owner, name, now) }
  claim if succeeds {
    has_begun_hold(old self, self, owner, name, now)
  } else {
    identical(self, old self)
  }

  claim every other: Name {
    other == name or is_undisturbed(old self, self, owner, other, now)
  }

  claim every other: Name { other == name or is_untouched(old self, self, other) }

  // The owner's old names that led to this one forward to it again, and no others change.
  claim every other: Name, time: Moment {
    if succeeds and other != name {
      resumes = (old self).leads_to(owner, other, name, time)
      @forwards_to(other, time) == if resumes { name } else { (old self).forwards_to(other, time) }
    }
  }

  if @claim_refusal(owner, name, now) is some(refusal) { fail refusal }
  @start_hold(owner, name, now)
}

// Gives up a name, and returns when its rest is due to end.
pub fn Registry.release(edit self, owner: Str, name: Name, now: Moment) -> Moment fails Refusal {
  claim succeeds
    == ((old self).holder(name) == owner
      and not (old self).is_too_early(name, now)
      and not (old self).is_at_cap(owner, now))
  claim if fails refusal {
    if (old self).holder(name) != owner {
      refusal is :not_yours
    } else if (old self).is_too_early(name, now) {
      refusal is :too_early_until(until) and (old self).is_too_early_until(name, until)
    } else {
      refusal is :no_room_until(until) and (old self).is_at_cap_until(owner, now, until)
    }
  }

  claim if succeeds {
    has_begun_rest(old self, self, name, now, result)
      and @forwards_to(name, now) is none
      and @successor(name) is none
  } else {
    identical(self, old self)
  }

  claim every other: Name {
    other == name or is_undisturbed(old self, self, owner, other, now)
  }

  claim every other: Name {
    other == name
      or is_untouched(old self, self, other)
      or has_made_room(old self, self, owner, other, now)
  }

  // The names that forwarded to this one now forward nowhere, and no others change.
  claim every other: Name, later: Moment {
    if succeeds and later >= now {
      target = (old self).forwards_to(other, later)
      @forwards_to(other, later) == if target == name { none } else { target }
    }
  }

  if @give_up_refusal(owner, name, now) is some(refusal) { fail refusal }
  @make_room(owner, now)
  @start_rest(name, none, now)
}

// Gives up `from` and takes `to`, or else does neither. `from` forwards to `to` while it rests, and
// so does each name that forwarded to `from`. Returns when its rest is due to end.
pub fn Registry.rename(edit self, owner: Str, from: Name, to: Name, now: Moment) -> Moment
    fails Refusal {
  claim succeeds
    == ((old self).holder(from) == owner
      and not (old self).is_too_early(from, now)
      and (old self).is_open_to(owner, to, now)
      and ((old self).is_resting_for(owner, to, now) or not (old self).is_at_cap(owner, now)))
  claim if fails refusal {
    if (old self).holder(from) != owner {
      refusal is :not_yours
    } else if (old self).is_too_early(from, now) {
      refusal is :too_early_until(until) and (old self).is_too_early_until(from, until)
    } else if (old self).claim_refusal(owner, to, now) is some(about_to) {
      refusal == about_to
    } else {
      refusal is :no_room_until(until) and (old self).is_at_cap_until(owner, now, until)
    }
  }

  claim if succeeds {
    has_begun_hold(old self, self, owner, to, now)
      and has_begun_rest(old self, self, from, now, result)
  } else {
    identical(self, old self)
  }

  claim if succeeds and now < result { @forwards_to(from, now) == to }
  claim if succeeds { @successor(from) == to }
  claim every other: Name {
    other == from or other == to or is_undisturbed(old self, self, owner, other, now)
  }

  claim every other: Name {
    fails
      or other == from
      or other == to
      or is_redirected(old self, self, owner, other, from, to)
      or (has_made_room(old self, self, owner, other, now)
        and not (old self).is_resting_for(owner, to, now))
  }

  // The owner's old names that led to either name now forward to `to`, and no others change.
  claim every other: Name, later: Moment {
    if succeeds and later >= now and other != from and other != to {
      target = (old self).forwards_to(other, later)
      follows = target == from or (old self).leads_to(owner, other, to, later)
      @forwards_to(other, later) == if follows { to } else { target }
    }
  }

  if @give_up_refusal(owner, from, now) is some(refusal) { fail refusal }
  if @claim_refusal(owner, to, now) is some(refusal) { fail refusal }

  // Going back to an old name only swaps one rest for another, so it's allowed even at the cap.
  is_going_back = @entries.get(to) is some(:released(rest)) and rest.last_owner == owner
  if not is_going_back { @make_room(owner, now) }

  @start_hold(owner, to, now)
  @redirect(owner, from, to)
  @start_rest(from, to, now)
}

fn Registry.start_hold(edit self, owner: Str, name: Name, now: Moment) {
  proved require @is_open_to(owner, name, now)

  claim @policy == old @policy and has_begun_hold(old self, self, owner, name, now)
  claim every other: Name {
    other == name or @entries.get(other) == (old @entries).get(other)
  }

  claim if (old self).has_room(owner)
      or (old @entries).get(name) is some(:released(rest)) and rest.last_owner == owner {
    @has_room(owner)
  }

  interrupted: Interrupted? = if @entries.get(name) is some(:released(rest)) and now < rest.until {
    Interrupted { last_owner: owner, since: rest.since, until: rest.until, held_for: rest.held_for }
  } else {
    none
  }

  @forget_rest(name)
  @held_by.get_or_insert(owner, Set()).add(name)
  @entries[name] = :held(Hold { owner, since: now, interrupted })
}

// Returns when the rest is due to end.
fn Registry.start_rest(edit self, name: Name, take successor: Name?, now: Moment) -> Moment {
  proved require @holder(name) is some(owner) and @has_room(owner)
  proved require not @is_too_early(name, now)

  claim @policy == old @policy and has_begun_rest(old self, self, name, now, result)
  claim @entries.get(name) is some(:released(begun))
    and begun.successor == old successor
    and begun.until == result
    and begun.last_owner == (old self).holder(name)
  claim every other: Name {
    other == name or @entries.get(other) == (old @entries).get(other)
  }

  some(:held(hold)) = @entries.get(name) else panic("the name is held")
  rest = hold.rest(@policy, successor, now)
  unlist(edit @held_by, rest.last_owner, name)
  @released_by.get_or_insert(rest.last_owner, Set()).add(name)
  @entries[name] = :released(rest)
  rest.until
}

// Removes a name's rest, if it has one.
fn Registry.forget_rest(edit self, name: Name) {
  match @entries.get(name) {
    some(:released(rest)) => unlist(edit @released_by, rest.last_owner, name)
    some(:retired(_)) => {}
    some(:held(_)) | none => return
  }

  @entries.swap_remove(name)
}

// Takes a name off an owner's list, and forgets the owner if it was their last.
fn unlist(edit lists: Map<Text, Set<Name>>, owner: Str, name: Name) {
  proved require lists.has(owner)

  claim every other: Text {
    other == owner or identical(lists.get(other), (old lists).get(other))
  }

  claim if lists.get(owner) is some(left) {
    left.size == (old lists)[owner].size - (if (old lists)[owner].has(name) { 1 } else { 0 })
      and every other: Name {
        left.has(other) == (other != name and (old lists)[owner].has(other))
      }
  } else {
    every other in (old lists)[owner] { other == name }
  }

  edit listed = lists[owner]
  listed.swap_remove(name)
  if listed.is_empty() { lists.swap_remove(owner) }
}
