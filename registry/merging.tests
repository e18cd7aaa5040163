test "a merged name keeps the date that it's been held since, and the rest that it's due" {
  var registry = with_a_duplicate()
  registry.claim("ann", elm, on(50))
  registry.merge_account("ann-2", "ann", on(100))
  expect registry.status(oak, on(100)) == held_since("ann", 0)
  expect registry.status(elm, on(100)) == held_since("ann", 50)
  expect registry.held_names("ann-2") == []

  expect registry.release("ann-2", oak, on(200)) fails :not_yours
  expect registry.release("ann", oak, on(200)) == on(227)
}

test "a merged rest forwards, follows later renames, and is the other account's to reclaim" {
  var registry = with_a_duplicate()
  _ = registry.rename("ann-2", oak, elm, on(100))
  registry.merge_account("ann-2", "ann", on(105))
  expect registry.status(oak, on(105)) == resting_for_ann(117, elm)

  expect registry.rename("ann", elm, fir, on(110)) == on(118)
  expect registry.forwards_to(oak, on(110)) == fir
  expect registry.claim(each("bob", "ann-2"), oak, on(111)) fails :resting_until(on(117))
  registry.claim("ann", oak, on(111))
  expect registry.release("ann", oak, on(111)) == on(128)
}

test "a merged rest's longest rest still counts from its release" {
  var registry = with_a_duplicate()
  _ = registry.release("ann-2", oak, on(100))
  registry.merge_account("ann-2", "ann", on(110))
  for days in 110..=270 by 10 { expect registry.look_up(oak, on(days)) is :resting(_) }
  expect registry.free_at(oak, on(270)) == on(280) and registry.look_up(oak, on(280)) == :free
}

test "a rest that's over stays over after a merge, and the id starts afresh" {
  var registry = with_a_duplicate()
  _ = registry.release("ann-2", oak, on(10))
  registry.merge_account("ann-2", "ann", on(30))
  expect registry.status(oak, on(30)) == :free and registry.resting_names("ann", on(30)) == []
  expect not bytes.encode(registry).contains("ann-2")

  registry.claim("ann-2", oak, on(30))
  expect registry.release("ann-2", oak, on(30)) == on(37)
}

// Oak rests for `leaver` until day 557, and led to elm, which `taker` has held since day 510.
fn with_a_successor_taken(leaver: Str, taker: Str) -> Registry {
  var registry = Registry.new()
  registry.claim(leaver, oak, on(0))
  _ = registry.rename(leaver, oak, elm, on(500))
  _ = registry.release(leaver, elm, on(500))
  registry.claim(taker, elm, on(510))
  registry
}

test "an old name of either account forwards to a name that the other one held" {
  (leaver, taker) = each(("ann-2", "ann"), ("ann", "ann-2"))
  var registry = with_a_successor_taken(leaver, taker)
  expect registry.forwards_to(oak, on(510)) is none
  registry.merge_account("ann-2", "ann", on(520))
  expect registry.status(oak, on(520)) == resting_for_ann(557, elm)
}

test "an old name doesn't follow a rename that the other account made before the merge" {
  var registry = with_a_successor_taken("ann-2", "ann")
  _ = registry.rename("ann", elm, fir, on(515))
  registry.merge_account("ann-2", "ann", on(520))
  expect registry.forwards_to(oak, on(520)) is none and registry.forwards_to(elm, on(520)) == fir

  _ = registry.rename("ann", fir, elm, on(521))
  expect registry.forwards_to(oak, on(521)) == elm
}

test "merged names close with the other account, and nobody else's change" {
  var registry = Registry.new()
  for (owner, name) in [("ann", elm), ("ann-2", oak), ("bob", fir)] {
    registry.claim(owner, name, on(0))
  }

  before = copy registry
  registry.merge_account(each("ann", "cy"), "ann", on(50))
  expect registry == before

  registry.merge_account("ann-2", "ann", on(50))
  expect registry.close_account("ann-2", on(100)).is_empty()
  expect registry.close_account("ann", on(100)) == ends([(elm, 117), (oak, 117)])
  expect registry.status(fir, on(100)) == held_since("bob", 0)
}

test "merging an account into itself, or one that has nothing, changes nothing even at the cap" {
  var registry = at_the_cap()
  (duplicate, into) = each(("ann", "ann"), ("cy", "ann"), ("cy", "di"), ("cy", "cy"))
  registry.merge_account(duplicate, into, each(on(-1000), on(102), on(1000)))
  expect bytes.encode(registry) == bytes.encode(at_the_cap())
}

test "a merge into an id that was merged away succeeds, and strands the names until it's merged" {
  var registry = Registry.new()
  for (owner, name) in [("ann", elm), ("ann-2", oak), ("ann-3", fir)] {
    registry.claim(owner, name, on(0))
  }

  registry.merge_account("ann-2", "ann", on(10))
  registry.merge_account("ann-3", "ann-2", on(10))
  expect registry.held_names("ann-2") == [fir]
  expect registry.release("ann", fir, on(10)) fails :not_yours

  registry.merge_account("ann-2", "ann", on(20))
  expect registry.release("ann", fir, on(100)) == on(117)
}
