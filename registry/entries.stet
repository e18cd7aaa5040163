// What a registry stores about one name. These types are saved, so their fields are its format.

part of cooling

data Hold {
  owner: Text,
  since: Moment,
  // The rest that the owner reclaimed the name from. Without it, reclaiming a well-used name and
  // releasing it again would leave it with the shortest rest.
  interrupted: Interrupted?,
}

// What a hold keeps of a rest, which is all but where it led. Earlier versions saved that too, and
// it's dropped as it's read. They need `last_owner` and `since` to read what this one saves.
data Interrupted { last_owner: Text, since: Moment, until: Moment, held_for: Duration }
  where held_for >= 0s

pub Interrupted is Bytes { removed = ["successor"] }

data Rest {
  last_owner: Text,
  since: Moment,
  until: Moment,
  held_for: Duration,
  // What the name was renamed to. Each later rename updates this, so there's no chain to follow.
  successor: Name?,
} where held_for >= 0s

// All that's kept of a rest once its owner has closed their account, or has needed its room.
data Retirement { since: Moment, until: Moment }

// A rest stays here after it has ended, until it's replaced or swept.
type Entry = held(Hold) | released(Rest) | retired(Retirement)

// Returns how long the owner has held the name, counting the holds before they reclaimed it.
fn Hold.held_for(self, now: Moment) -> Duration {
  (now - @since) + (@interrupted?.held_for else 0s)
}

// Returns when the rest that's due to a hold would end, if the hold ended now.
fn Hold.due_end(self, policy: Policy, now: Moment) -> Moment {
  proved require @since <= now

  earned_end = now + policy.earned_rest(@held_for(now))
  if @interrupted is some(earlier) { max(earned_end, earlier.until) } else { earned_end }
}

// Returns the rest that follows a hold which ends now.
fn Hold.rest(self, policy: Policy, take successor: Name?, now: Moment) -> Rest {
  proved require @since <= now

  until = @due_end(policy, now)
  Rest { last_owner: @owner, since: now, until, held_for: @held_for(now), successor }
}

// A rest that's retired keeps its end, and the date from which the longest rest counts.
fn Rest.retirement(self) -> Retirement { Retirement { since: @since, until: @until } }

// Returns what's left of an entry if its owner closes their account now.
fn Entry.retirement(self, policy: Policy, now: Moment) -> Retirement {
  proved require if self is :held(hold) { hold.since <= now }

  match self {
    :held(hold) => Retirement { since: now, until: hold.due_end(policy, now) }
    :released(rest) => rest.retirement()
    :retired(retirement) => retirement
  }
}

// Removes a name's rest, if it has one.
fn Registry.forget_rest(edit self, name: Name) {
  match @entries.get(name) {
    some(:released(rest)) => unlist(edit @released_by, rest.last_owner, name)
    some(:retired(_)) => {}
    some(:held(_)) | none => return
  }

  @entries.swap_remove(name)
}

// Takes a name off an owner's list, and forgets the owner if it was their last.
fn unlist(edit lists: Map<Text, Set<Name>>, owner: Str, name: Name) {
  proved require lists.has(owner)

  claim every other: Text {
    other == owner or identical(lists.get(other), (old lists).get(other))
  }

  claim if lists.get(owner) is some(left) {
    left.size == (old lists)[owner].size - (if (old lists)[owner].has(name) { 1 } else { 0 })
      and every other: Name {
        left.has(other) == (other != name and (old lists)[owner].has(other))
      }
  } else {
    every other in (old lists)[owner] { other == name }
  }

  edit listed = lists[owner]
  listed.swap_remove(name)
  if listed.is_empty() { lists.swap_remove(owner) }
}
