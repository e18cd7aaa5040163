// Writing a registry as bytes, and reading it back.

part of cooling

// Rests outlast processes, so a registry can be saved.
pub Registry is Bytes

// That leaves out `held_by`, which is worked out again as it's read. So bytes from before there was
// one need no upgrade, even inside a caller's own type, which may not record versions.
pub Registry is StandIn {
  fn stand_in(self) -> Saved {
    Saved { policy: @policy, entries: @entries, released_by: @released_by }
  }

  fn from_stand_in(take saved: Saved) -> Registry? {
    Saved { policy, entries, released_by } = take saved
    held_by = holds_by_owner(entries)
    Registry { policy, entries, released_by, held_by }
  }
}

// Reading one tests its claim, so bytes that break a registry's rules are refused.
type Saved { policy: Policy, entries: Map<Name, Entry>, released_by: Map<Text, Set<Name>> }
  claim is_well_formed(@policy, @entries, @released_by)

pub Saved is Bytes

fn holds_by_owner(entries: Map<Name, Entry>) -> Map<Text, Set<Name>> {
  claim every name, entry in entries {
    if entry is :held(hold) { result.get(hold.owner) is some(held) and held.has(name) }
  }

  claim every owner, held in result {
    every name in held {
      entries.get(name) is some(:held(hold)) and hold.owner == owner
    }
  }

  var held_by = Map<Text, Set<Name>>()
  for name, entry in entries {
    if entry is :held(hold) { held_by.get_or_insert(hold.owner, Set()).add(name) }
  }

  held_by
}
