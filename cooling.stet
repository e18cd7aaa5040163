// A registry of owned names, in which a released name rests before anyone else can have it.
//
// It reads no clock, so each call that depends on the time is given it.

pub module

must not panic

import bytes { Bytes }
import ./name as names
import ./policy as policies

// This file has the public types and the queries. Each part has one subject, with its calls before
// their helpers, and its tests beside it.
part registry/entries      // What's stored about a name
part registry/holding      // claim, release and rename
part registry/dates        // Dates that are too early
part registry/forwarding   // forwards_to
part registry/resting      // look_up and sweep
part registry/cap          // Making room under the cap
part registry/closing      // close_account
part registry/merging      // merge_account
part registry/saving       // The saved format
part registry/definitions  // The terms in which the claims are written

pub type Name = names.Name
pub type Policy = policies.Policy
pub type InvalidPolicy = policies.InvalidPolicy

// An owner is any text that stays the same when they rename, such as an account's id.
pub data Holding { owner: Text, since: Moment }

// A name is free from the moment `until`.
pub data Resting { last_owner: Text, until: Moment, forwards_to: Name? = none }

// A name rests for nobody if its owner has closed their account, or a call that was dated after its
// end needed its room under the cap. It's free from the moment `until`.
pub data Retired { until: Moment }

pub type Status = free | held(Holding) | resting(Resting) | retired(Retired)

pub type Refusal =
  | taken  // Someone else holds the name.
  | already_yours
  | resting_until(Moment)    // The name is resting for someone else, or is retired.
  | not_yours                // The owner doesn't hold the name that they're giving up.
  | no_room_until(Moment)    // The owner would be over the cap, until enough of their rests end.
  | too_early_until(Moment)  // The date is before the hold began, or too long before its rest ends.

pub Refusal is Shown {
  fn text(self) -> Text {
    match self {
      :taken => "that name is taken"
      :already_yours => "you already hold that name"
      :resting_until(until) => "that name is resting until {until}"
      :not_yours => "you don't hold that name"
      :no_room_until(until) => "you have too many names resting, until {until}"
      :too_early_until(until) => {
        "that date is too early to give up the name, which you can do from {until}"
      }
    }
  }
}

pub type Registry {
  pub readonly policy: Policy,
  // Each name has one entry, so it can't have two owners.
  entries: Map<Name, Entry>,
  // The names whose entries are rests, by their last owner. Retired names have none.
  released_by: Map<Text, Set<Name>>,
  // The names whose entries are holds, by their owner.
  held_by: Map<Text, Set<Name>>,
}
  claim is_well_formed(@policy, @entries, @released_by)
  // `held_by` lists just the holds, each under its owner.
  claim every name, entry in @entries {
    if entry is :held(hold) { @held_by.get(hold.owner) is some(held) and held.has(name) }
  }
  claim every owner, held in @held_by {
    every name in held {
      @entries.get(name) is some(:held(hold)) and hold.owner == owner
    }
  }
  // So that no call can meet the policy's limits by moving them.
  claim every pub method { @policy == old @policy }
  // No call, whatever its date, ends a hold and leaves the name unprotected. A merge moves holds to
  // another id, and claims that it ends none.
  claim every pub method except [merge_account] {
    every name: Name { is_held_or_protected(old self, self, name) }
  }
  // Only a sweep forgets a rest. Whatever its date, no other call frees a name any sooner.
  claim every pub method except [sweep] {
    every name: Name { is_taken_or_rests_on(old self, self, name) }
  }
  // Nothing retires a name but a closing, or a call that needs the room of a rest that's over.
  claim every pub method except [release, rename, close_account, merge_account] {
    every name: Name { (old self).is_retired(name) or not @is_retired(name) }
  }

// The rules on the fields that are saved, which Registry and Saved both claim. It isn't a spec
// function, because a user's `stet accept` leaves out a claim that calls a package's spec function.
// It would then record that the rules were loosened, and their store would refuse to go back.
fn is_well_formed(
  policy: Policy,
  entries: Map<Name, Entry>,
  released_by: Map<Text, Set<Name>>,
) -> Bool {
  entries.all((name, entry) => match entry {
    // A hold names nobody but its owner, so an id is only kept with that owner's own names.
    :held(hold) => hold.interrupted is none or hold.interrupted?.last_owner == hold.owner
    // No rest is too long, and each that isn't retired is listed under its last owner.
    :released(rest) => {
      rest.until <= rest.since + policy.longest_rest
        and released_by.get(rest.last_owner) is some(released)
        and released.has(name)
    }
    :retired(retirement) => retirement.until <= retirement.since + policy.longest_rest
  })
    // No owner is over the cap, or has anything listed but their own rests.
    and released_by.all((owner, released) => {
      released.size <= policy.max_resting and released.all(name => {
        entries.get(name) is some(:released(rest)) and rest.last_owner == owner
      })
    })
}

pub fn Registry.new(policy: Policy = Policy {}) -> Registry {
  claim result.policy == policy
  claim every name: Name, now: Moment { result.status(name, now) is :free }

  Registry { policy, entries: Map(), released_by: Map(), held_by: Map() }
}

// Says what state a name is in. Like every query, it doesn't count as a lookup.
pub fn Registry.status(self, name: Name, now: Moment) -> Status {
  match @entries.get(name) {
    some(:held(hold)) => :held(Holding { owner: hold.owner, since: hold.since })
    some(:released(rest)) if now < rest.until => {
      :resting(Resting {
        last_owner: rest.last_owner,
        until: rest.until,
        forwards_to: @target(rest),
      })
    }
    some(:retired(retirement)) if now < retirement.until => {
      :retired(Retired { until: retirement.until })
    }
    else => :free
  }
}

// Returns who holds a name. Nobody holds one that's resting or retired.
pub fn Registry.holder(self, name: Name) -> Text? {
  claim every now: Moment {
    if @status(name, now) is :held(holding) { result == holding.owner } else { result is none }
  }

  if @entries.get(name) is some(:held(hold)) { hold.owner } else { none }
}

// Returns when anyone may take a name, which is `now` if it's free, or none while it's held.
pub fn Registry.free_at(self, name: Name, now: Moment) -> Moment? {
  claim (result is none) == (@holder(name) is not none)
  claim if result is some(time) {
    time >= now and every later: Moment {
      later < now or (@status(name, later) is :free) == (later >= time)
    }
  }

  match @status(name, now) {
    :free => now
    :held(_) => none
    :resting(resting) => resting.until
    :retired(retired) => retired.until
  }
}

// Returns the names that an owner holds, in no particular order.
pub fn Registry.held_names(self, owner: Str) -> List<Name> {
  claim every name: Name { result.has(name) == (@holder(name) == owner) }
  claim every i in 0..result.size {
    every j in 0..i { result[i] != result[j] }
  }

  held = @held_by.get(owner) else return []
  held.keys()
}

// Returns the names that are resting for an owner, in no particular order.
pub fn Registry.resting_names(self, owner: Str, now: Moment) -> List<Name> {
  claim result.size <= @policy.max_resting
  claim every name: Name { result.has(name) == @is_resting_for(owner, name, now) }
  claim every i in 0..result.size {
    every j in 0..i { result[i] != result[j] }
  }

  // The owner is at the cap just when they have no room, and none of their rests has ended.
  claim (result.size >= @policy.max_resting)
    == (not @has_room(owner)
      and every name in @released_by[owner] { @status(name, now) is :resting(_) })

  released = @released_by.get(owner) else return []
  released.keys().filter(name => @status(name, now) is :resting(_))
}

// Returns why an owner can't have a name, or none if they can.
pub fn Registry.claim_refusal(self, owner: Str, name: Name, now: Moment) -> Refusal? {
  claim (result is none) == @is_open_to(owner, name, now)
  claim if result is some(refusal) {
    match refusal {
      :already_yours => @holder(name) == owner
      :taken => @holder(name) is some(holder) and holder != owner
      :resting_until(until) => @free_at(name, now) == until
      :not_yours | :no_room_until(_) | :too_early_until(_) => false
    }
  }

  match @status(name, now) {
    :held(holding) => if holding.owner == owner { :already_yours } else { :taken }
    :resting(resting) if resting.last_owner != owner => :resting_until(resting.until)
    :retired(retired) => :resting_until(retired.until)
    :resting(_) | :free => none
  }
}
