// ---- Refusals at the cap ----

test "a release beyond the cap is refused until the first rest ends" {
  var registry = at_the_cap()
  expect Set.of(registry.resting_names("ann", on(102))) == Set.of([oak, elm])
  expect registry.release("ann", ash, on(108) - 1us) fails :no_room_until(on(108))
  expect registry.holder(ash) == "ann"

  expect registry.resting_names("ann", on(108)) == [oak]
  _ = registry.release("ann", ash, on(108))
  expect Set.of(registry.resting_names("ann", on(108))) == Set.of([oak, ash])
}

test "a rename beyond the cap is refused, and takes nothing" {
  var registry = renamed_twice()
  expect registry.rename("ann", ash, fir, on(101)) fails :no_room_until(on(107))
  expect registry.holder(ash) == "ann" and registry.status(fir, on(101)) == :free
  _ = registry.rename("ann", ash, fir, on(107))
  expect registry.forwards_to(oak, on(107)) == fir
}

// The cap is 2. Ann has oak resting until day 10 and elm until day 8, and her second account has
// ash resting until day 7 and fir until day 9, and holds yew.
fn with_both_at_the_cap() -> Registry {
  var registry = Registry.new(Policy { max_resting: 2 })
  rests = [("ann", oak, 3), ("ann", elm, 1), ("ann-2", ash, 0), ("ann-2", fir, 2)]
  for (owner, name, days) in rests {
    registry.claim(owner, name, on(days))
    _ = registry.release(owner, name, on(days))
  }

  registry.claim("ann-2", yew, on(0))
  registry
}

test "a merge beyond the cap is refused whole, until enough rests have ended" {
  var registry = with_both_at_the_cap()
  early = each(on(3), on(7), on(8) - 1us)
  expect registry.merge_account("ann-2", "ann", early) fails :no_room_until(on(8))
  expect registry == with_both_at_the_cap()

  registry.merge_account("ann-2", "ann", on(8))
  expect Set.of(registry.resting_names("ann", on(8))) == Set.of([oak, fir])
  expect registry.status(each(ash, elm), on(8)) == :free
  expect registry.release("ann", yew, on(8)) fails :no_room_until(on(9))

  saved = bytes.encode(registry)
  expect not saved.contains("ann-2") and bytes.try_decode<Registry>(saved) == registry
}

test "each owner has a cap of their own" {
  var registry = at_the_cap()
  registry.claim("bob", elm, on(108))
  _ = registry.release("bob", elm, on(108))
  expect registry.resting_names("bob", on(108)) == [elm]
  expect registry.resting_names("ann", on(108)) == [oak]
}

test "an extended rest keeps its place under the cap" {
  var registry = at_the_cap()
  _ = registry.look_up(elm, on(107))
  expect registry.release("ann", ash, on(108)) fails :no_room_until(on(117))
}

test "lookups can keep an owner at the cap for the longest rest" {
  var registry = with_no_room()
  for days in 0..180 { _ = registry.look_up(oak, on(days)) }
  expect registry.rename("ann", elm, fir, on(179)) fails :no_room_until(on(180))
  _ = registry.rename("ann", elm, fir, on(180))
}

// ---- Getting past the cap ----

test "reclaiming a name makes room" {
  var registry = at_the_cap()
  registry.claim("ann", oak, on(102))
  _ = registry.release("ann", ash, on(102))
}

test "reclaiming names makes room for a merge" {
  var registry = with_both_at_the_cap()
  for name in [ash, fir] { registry.claim("ann-2", name, on(3)) }
  registry.merge_account("ann-2", "ann", on(3))
  expect Set.of(registry.held_names("ann")) == Set.of([ash, fir, yew])
}

test "two rests that end together make room for two more" {
  var registry = Registry.new(Policy { max_resting: 2 })
  for name in [oak, elm, ash, fir] { registry.claim("ann", name, on(0)) }
  for name in [oak, elm] { _ = registry.release("ann", name, on(0)) }
  expect registry.release("ann", ash, on(6)) fails :no_room_until(on(7))
  for name in [ash, fir] { _ = registry.release("ann", name, on(7)) }
}

test "going back to an old name is allowed at the cap, and makes no loop" {
  var registry = renamed_twice()
  _ = registry.rename("ann", ash, oak, on(101))
  expect registry.forwards_to(ash, on(101)) == oak and registry.forwards_to(elm, on(101)) == oak
  expect registry.forwards_to(oak, on(101)) is none
}

test "going back at the cap to a name whose rest is over retires nothing, and it starts afresh" {
  var registry = renamed_twice()
  expect registry.rename("ann", ash, oak, on(120)) == on(129)
  expect registry.status(elm, on(101)) == resting_for_ann(107, oak)
  expect registry.release("ann", oak, on(120)) == on(127)
}

test "the cap never refuses a closing, and the id has its whole cap afterward" {
  var registry = Registry.new(Policy { max_resting: 1 })
  for name in [ash, oak, elm] { registry.claim("ann", name, on(0)) }
  _ = registry.release("ann", ash, on(10))
  expect registry.release("ann", oak, on(10)) fails :no_room_until(on(18))
  expect registry.close_account("ann", on(10)) == ends([(ash, 18), (oak, 18), (elm, 18)])
  expect registry.close_account("ann", on(10)).is_empty()

  registry.claim("ann", fir, on(10))
  expect registry.release("ann", fir, on(10)) == on(17)
}

// ---- Rests that give way ----

test "an owner who keeps renaming keeps only the cap's rests, and a sweep forgets the others" {
  var registry = Registry.new()
  registry.claim("ann", Name.exact("0"), on(0))
  for n in 0..100 {
    _ = registry.rename("ann", Name.exact("{n}"), Name.exact("{n + 1}"), on(n * 10))
  }

  expect registry.released_by["ann"].size == 5
  expect registry.sweep(on(990)) == 99 and registry.entries.size == 2
}

// Keeping oak would put Ann over the cap on day 2.
test "a release or a rename that's dated too late retires a rest of the owner's to make room" {
  var registry = with_no_room()
  _ = if each(true, false) {
    registry.release("ann", elm, on(1000))
  } else {
    registry.rename("ann", elm, fir, on(1000))
  }

  expect registry.resting_names("ann", on(2)) == [elm]
  expect registry.claim("cy", ash, on(2)) fails :resting_until(on(7))
  expect registry.claim("cy", oak, on(2)) fails :resting_until(on(7))
  expect registry.status(oak, on(2)) == retired_until(7)
}

test "a release that needs room retires only the rest that was due to end first" {
  var registry = at_the_cap()
  _ = registry.release("ann", ash, on(1000))
  expect Set.of(registry.resting_names("ann", on(102))) == Set.of([oak, ash])
}

test "a call that's dated too late retires no rest if the owner has room, or if it's refused" {
  var roomy = with_oak_resting()
  roomy.claim("ann", elm, on(100))
  _ = roomy.release("ann", elm, on(1000))
  expect roomy.status(oak, on(101)) == resting_for_ann(117)

  var full = with_no_room()
  expect full.rename("ann", elm, elm, on(1000)) fails :already_yours
  expect full == with_no_room()
}

test "a rest that gave way keeps the limit on lookups from its own release" {
  var registry = with_no_room()
  _ = registry.release("ann", elm, on(1000))
  for days in 0..180 { expect registry.look_up(oak, on(days)) is :retired(_) }
  expect registry.look_up(oak, on(180)) == :free
}

test "a rest that gives way to a rename is retired, and lookups extend it until it's swept" {
  var registry = Registry.new(Policy { max_resting: 1 })
  registry.claim("ann", oak, on(0))
  _ = registry.rename("ann", oak, elm, on(100))
  expect registry.rename("ann", elm, fir, on(1000)) == on(1090)
  expect registry.status(oak, on(110)) == retired_until(117)
  expect registry.forwards_to(oak, on(110)) is none

  expect registry.look_up(oak, on(110)) == retired_until(124)
  expect registry.sweep(on(124)) == 1
}

test "a release that's dated too late doesn't give away a rest that a merge brought" {
  var registry = Registry.new(Policy { max_resting: 2 })
  for (owner, name) in [("ann-2", oak), ("ann", ash), ("ann", fir)] {
    registry.claim(owner, name, on(0))
  }

  _ = registry.release("ann-2", oak, on(100))
  _ = registry.release("ann", ash, on(110))
  registry.merge_account("ann-2", "ann", on(111))
  expect registry.release("ann", fir, on(1000)) == on(1090)

  expect registry.claim(each("bob", "ann"), oak, on(112)) fails :resting_until(on(117))
  expect registry.status(ash, on(112)) == resting_for_ann(128)
  expect registry.status(oak, on(112)) == retired_until(117)
  registry.claim("bob", oak, on(117))
}

test "a merge that's dated too late leaves a rest with its owner, if there's room" {
  var registry = with_a_duplicate()
  _ = registry.release("ann-2", oak, on(10))
  registry.merge_account("ann-2", "ann", on(1000))
  expect registry.status(oak, on(11)) == resting_for_ann(18)
}

test "a merge that's dated too late retires the first rests to end for room, and frees none early" {
  var registry = with_both_at_the_cap()
  registry.merge_account("ann-2", "ann", on(1000))
  expect Set.of(registry.resting_names("ann", on(4))) == Set.of([oak, fir])
  expect registry.status(ash, on(4)) == retired_until(7)
  expect registry.status(elm, on(4)) == retired_until(8)
  expect registry.claim("bob", ash, on(4)) fails :resting_until(on(7))
}
