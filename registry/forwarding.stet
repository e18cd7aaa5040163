// Where an old name leads while it rests.

part of cooling

// Returns the name that a resting name's last owner now has in its place, if there is one.
pub fn Registry.forwards_to(self, name: Name, now: Moment) -> Name? {
  claim if result is some(target) {
    @holder(target) is some(owner) and @is_resting_for(owner, name, now)
  }

  // A status, which is what a lookup returns, gives the same answer.
  claim if @status(name, now) is :resting(resting) { result == resting.forwards_to }

  if @status(name, now) is :resting(resting) { resting.forwards_to } else { none }
}

// A rest only forwards while its owner holds the successor, since they may have released that too.
fn Registry.target(self, rest: Rest) -> Name? {
  successor = try rest.successor
  if @holder(successor) == rest.last_owner { successor } else { none }
}

// Points an owner's rests that led to `from` at `to`.
fn Registry.redirect(edit self, owner: Str, from: Name, to: Name) {
  claim identical(self, Registry { ..old self, entries: @entries })
  claim every name: Name {
    @entries.get(name) == redirected((old @entries).get(name), owner, from, to)
  }

  released = @released_by.get(owner) else return
  for name in released {
    invariant every other: Name {
      @entries.get(other)
        == if _rest.has(other) {
          (old @entries).get(other)
        } else {
          redirected((old @entries).get(other), owner, from, to)
        }
    }

    if edit @entries[name] is :released(rest) and rest.successor == from { rest.successor = to }
  }
}
