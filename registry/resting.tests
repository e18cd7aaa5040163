// ---- Lookups ----

test "a lookup keeps a name resting for a quiet period" {
  var registry = with_oak_resting()
  expect registry.look_up(oak, on(101)) == :resting(Resting { last_owner: "ann", until: on(117) })
  expect registry.look_up(oak, on(110)) == :resting(Resting { last_owner: "ann", until: on(124) })
  expect registry.claim("bob", oak, on(117)) fails :resting_until(on(124))
}

test "a burst of lookups counts as one" {
  var registry = with_oak_resting()
  for _ in 0..1000 { _ = registry.look_up(oak, on(110)) }
  expect registry.free_at(oak, on(110)) == on(124)
}

test "daily lookups extend a rest to the longest rest and no further" {
  var registry = with_oak_resting()
  for days in 100..280 { expect registry.look_up(oak, on(days)) is :resting(_) }
  expect registry.free_at(oak, on(279)) == on(280)
  expect registry.look_up(oak, on(280)) == :free
}

test "with no quiet period, a lookup extends nothing" {
  var registry = Registry.new(Policy { quiet_period: 0s })
  registry.claim("ann", oak, on(0))
  _ = registry.release("ann", oak, on(100))
  expect registry.look_up(oak, on(117) - 1us) == resting_for_ann(117)
  registry.claim("bob", oak, on(117))
}

test "lookups of a name while it's held earn it no longer rest" {
  var registry = Registry.new()
  registry.claim("ann", oak, on(0))
  for days in [30, 60, 90] {
    expect registry.look_up(oak, on(days)) == held_since("ann", 0)
  }

  expect registry.release("ann", oak, on(100)) == on(117)
  registry.claim("bob", oak, on(117))
}

test "a lookup doesn't revive a rest that has ended, or store an unknown name" {
  var registry = with_oak_resting()
  expect registry.look_up(each(oak, elm), on(117)) == :free
  expect registry == with_oak_resting()
}

test "a lookup that arrives late doesn't shorten a rest" {
  var registry = with_oak_resting()
  _ = registry.look_up(oak, on(115))
  _ = registry.look_up(oak, each(on(110), on(-1000)))
  expect registry.free_at(oak, on(115)) == on(129)
}

test "a lookup that's dated before the release, but arrives after it, extends the rest" {
  var registry = Registry.new()
  registry.claim("ann", oak, on(100))
  expect registry.release("ann", oak, on(100)) == on(107)
  expect registry.look_up(oak, on(99)) == :resting(Resting { last_owner: "ann", until: on(113) })
}

// ---- Sweeps ----

test "a sweep forgets just the rests that have ended" {
  var registry = renamed_twice()
  expect registry.sweep(on(107) - 1us) == 0
  expect registry.sweep(on(107)) == 1
  expect registry.forwards_to(oak, on(107)) == ash

  expect registry.sweep(on(117)) == 1
  expect registry.entries.keys() == [ash] and registry.released_by.is_empty()
}
