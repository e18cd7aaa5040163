// ---- Who may take a name, or give it up ----

test "a name has one owner" {
  var registry = Registry.new()
  expect registry.status(oak, on(0)) == :free and registry.free_at(oak, on(0)) == on(0)

  registry.claim("ann", oak, on(0))
  expect registry.claim("bob", oak, on(1)) fails :taken
  expect registry.claim("ann", oak, on(1)) fails :already_yours
  expect registry.status(oak, on(1)) == :held(Holding { owner: "ann", since: on(0) })
  expect registry.holder(oak) == "ann" and registry.free_at(oak, on(1)) is none
}

test "a typed name is the same name to every call, whatever its case" {
  var registry = Registry.new()
  registry.claim("ann", Name.typed("Oak"), on(0))
  expect registry.rename("ann", Name.typed("oak"), Name.typed("OAK"), on(100)) fails :already_yours
  expect registry.release("ann", Name.typed("OAK"), on(100)) == on(117)
  expect registry.claim("bob", Name.typed("oAk"), on(101)) fails :resting_until(on(117))
}

test "only its holder can release a name" {
  var registry = Registry.new()
  expect registry.release("ann", oak, on(0)) fails :not_yours
  registry.claim("ann", oak, on(0))
  expect registry.release("bob", oak, on(1)) fails :not_yours
  _ = registry.release("ann", oak, on(1))
  expect registry.release("ann", oak, on(2)) fails :not_yours
}

test "a rename needs a name of the owner's, and one that they could claim" {
  var registry = renamed_twice()
  registry.claim("bob", fir, on(100))
  expect registry.rename("bob", ash, fir, on(101)) fails :not_yours
  expect registry.rename("bob", fir, ash, on(101)) fails :taken
  expect registry.rename("bob", fir, fir, on(101)) fails :already_yours
  expect registry.rename("bob", fir, oak, on(101)) fails :resting_until(on(117))
}

test "others can take a released name exactly when its rest ends" {
  var registry = with_oak_resting()
  expect registry.status(oak, on(100)) == :resting(Resting { last_owner: "ann", until: on(117) })
  expect registry.holder(oak) is none and registry.free_at(oak, on(100)) == on(117)
  expect registry.claim("bob", oak, on(117) - 1us) fails :resting_until(on(117))

  registry.claim("bob", oak, on(117))
  expect registry.claim("ann", oak, on(117)) fails :taken
}

test "the last owner can reclaim a name at any time in its rest" {
  var registry = with_oak_resting()
  registry.claim("ann", oak, each(on(100), on(110), on(117) - 1us))
  expect registry.claim("bob", oak, on(500)) fails :taken
}

// ---- How long a rest is ----

test "a name that was held for years rests for what it earned, and not for the longest rest" {
  (days_held, days_resting) = each((410, 48), (820, 89), (830, 90), (36_500, 90))
  var registry = Registry.new()
  registry.claim("ann", oak, on(0))
  expect registry.release("ann", oak, on(days_held)) == on(days_held + days_resting)
}

test "a reclaimed name keeps the time that it was held before" {
  var registry = with_oak_resting()
  registry.claim("ann", oak, on(110))
  expect registry.release("ann", oak, on(120)) == on(138)
  registry.claim("ann", oak, on(130))
  expect registry.release("ann", oak, on(140)) == on(159)
}

test "holds whose dates overlap each count in full" {
  var registry = with_oak_resting()
  registry.claim("ann", oak, on(0))
  expect registry.release("ann", oak, on(100)) == on(127)
}

test "reclaiming and releasing doesn't undo what lookups added" {
  var registry = Registry.new()
  registry.claim("ann", oak, on(0))
  _ = registry.release("ann", oak, on(0))
  _ = registry.look_up(oak, on(6))
  registry.claim("ann", oak, on(6))
  expect registry.release("ann", oak, on(6)) == on(20)
}

test "a name that came free starts afresh, whoever takes it" {
  var registry = with_oak_resting()
  owner = each("ann", "bob")
  registry.claim(owner, oak, on(117))
  expect registry.release(owner, oak, on(117)) == on(124)
}
