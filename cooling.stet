// A registry of owned names, in which a released name rests before anyone else can have it.
//
// It reads no clock, so each call that depends on the time is given it.

pub module

import ./name as names
import ./policy as policies

pub type Name = names.Name
pub type Policy = policies.Policy

// An owner is any text that stays the same when they rename, such as an account's id.
pub data Holding { owner: Text, since: Moment }

// A name is free from the moment `until`.
pub data Resting { last_owner: Text, until: Moment }

pub type Status = free | held(Holding) | resting(Resting)

pub type Refusal =
  | taken  // Someone else holds the name.
  | already_yours
  | resting_until(Moment)  // The name is resting for someone else.
  | not_yours              // The owner doesn't hold the name that they're giving up.

pub Refusal is Shown {
  fn text(self) -> Text {
    match self {
      :taken => "that name is taken"
      :already_yours => "you already hold that name"
      :resting_until(until) => "that name is resting until {until}"
      :not_yours => "you don't hold that name"
    }
  }
}

data Hold { owner: Text, since: Moment }
data Rest { last_owner: Text, until: Moment }

// A rest stays here after it has ended, until something replaces it.
type Entry = held(Hold) | released(Rest)

// Each name has one entry, so it can't have two owners.
pub type Registry { pub readonly policy: Policy, entries: Map<Name, Entry> }

pub fn Registry.new(policy: Policy = Policy {}) -> Registry {
  claim result.policy == policy
  claim every name: Name, now: Moment { result.status(name, now) is :free }

  Registry { policy, entries: Map() }
}

pub fn Registry.status(self, name: Name, now: Moment) -> Status {
  match @entries.get(name) {
    some(:held(hold)) => :held(Holding { owner: hold.owner, since: hold.since })
    some(:released(rest)) if now < rest.until => {
      :resting(Resting { last_owner: rest.last_owner, until: rest.until })
    }
    else => :free
  }
}

// Returns who holds a name. Nobody holds one that's resting.
pub fn Registry.holder(self, name: Name) -> Text? {
  if @entries.get(name) is some(:held(hold)) { hold.owner } else { none }
}

// Returns when anyone may take a name, which is `now` if it's free, or none while it's held.
pub fn Registry.free_at(self, name: Name, now: Moment) -> Moment? {
  match @status(name, now) {
    :free => now
    :held(_) => none
    :resting(resting) => resting.until
  }
}

// Returns why an owner can't have a name, or none if they can.
pub fn Registry.claim_refusal(self, owner: Str, name: Name, now: Moment) -> Refusal? {
  match @status(name, now) {
    :held(holding) => if holding.owner == owner { :already_yours } else { :taken }
    :resting(resting) if resting.last_owner != owner => :resting_until(resting.until)
    :resting(_) | :free => none
  }
}

// Gives an owner a name that's free, or one of their own that's resting.
pub fn Registry.claim(edit self, owner: Str, name: Name, now: Moment) fails Refusal {
  if @claim_refusal(owner, name, now) is some(refusal) { fail refusal }
  @entries[name] = :held(Hold { owner, since: now })
}

// Gives up a name, and returns when its rest is due to end.
pub fn Registry.release(edit self, owner: Str, name: Name, now: Moment) -> Moment fails Refusal {
  some(:held(hold)) = @entries.get(name) else fail :not_yours
  if hold.owner != owner { fail :not_yours }

  // If the caller's clock has gone back since the claim, the name gets the shortest rest.
  until = now + @policy.earned_rest(max(now - hold.since, 0s))
  @entries[name] = :released(Rest { last_owner: owner, until })
  until
}
