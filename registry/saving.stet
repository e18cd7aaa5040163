// Writing a registry as bytes, and reading it back.

part of cooling

// Rests outlast processes, so a registry can be saved.
pub Registry is Bytes

// That leaves out `held_by`, which is worked out again as it's read. So bytes from before there was
// one need no upgrade, even inside a caller's own type, which may not record versions.
pub Registry is StandIn {
  fn stand_in(self) -> Saved {
    Saved { policy: @policy, entries: @entries, released_by: @released_by }
  }

  fn from_stand_in(take saved: Saved) -> Registry? {
    Saved { policy, entries, released_by } = take saved
    held_by = holds_by_owner(entries)
    Registry { policy, entries, released_by, held_by }
  }
}

// Reading one tests these claims, which are Registry's own about the same fields.
type Saved { policy: Policy, entries: Map<Name, Entry>, released_by: Map<Text, Set<Name>> }
  claim every name, entry in @entries {
    if entry is :released(rest) {
      @released_by.get(rest.last_owner) is some(released) and released.has(name)
    }
  }
  claim every owner, released in @released_by {
    every name in released {
      @entries.get(name) is some(:released(rest)) and rest.last_owner == owner
    }
  }
  claim every _, released in @released_by { released.size <= @policy.max_resting }
  claim every _, entry in @entries {
    if entry is :released(rest) { rest.until <= rest.since + @policy.longest_rest }
  }
  claim every _, entry in @entries {
    if entry is :retired(rest) { rest.until <= rest.since + @policy.longest_rest }
  }
  claim every _, entry in @entries {
    if entry is :held(hold) and hold.interrupted is some(rest) { rest.last_owner == hold.owner }
  }

pub Saved is Bytes

fn holds_by_owner(entries: Map<Name, Entry>) -> Map<Text, Set<Name>> {
  claim every name, entry in entries {
    if entry is :held(hold) { result.get(hold.owner) is some(held) and held.has(name) }
  }

  claim every owner, held in result {
    every name in held {
      entries.get(name) is some(:held(hold)) and hold.owner == owner
    }
  }

  var held_by = Map<Text, Set<Name>>()
  for name, entry in entries {
    if entry is :held(hold) { held_by.get_or_insert(hold.owner, Set()).add(name) }
  }

  held_by
}
