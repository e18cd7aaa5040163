test "a closing retires all of an owner's names at once" {
  var registry = Registry.new()
  forty = List.filled_by(40, n => Name.exact("{n}"))
  for name in forty { registry.claim("ann", name, on(0)) }
  expect Set.of(registry.held_names("ann")) == Set.of(forty)
  expect registry.held_names("ann").size == 40

  expect registry.close_account("ann", on(730)) == Map.of(forty, name => (name, on(810)))
  expect registry.held_names("ann") == [] and registry.resting_names("ann", on(730)) == []
  expect registry.holder(forty[0]) is none and registry.free_at(forty[0], on(730)) == on(810)
  expect registry.claim(each("bob", "ann"), forty[0], on(809)) fails :resting_until(on(810))
  registry.claim("bob", forty[0], on(810))
}

test "a retired name doesn't forward, even once its old id has the successor again" {
  var registry = Registry.new()
  registry.claim("ann", oak, on(0))
  _ = registry.rename("ann", oak, elm, on(100))
  expect registry.close_account("ann", on(110)) == ends([(oak, 117), (elm, 118)])
  expect registry.look_up(oak, on(116)) == retired_until(130)

  registry.claim("ann", elm, on(118))
  expect registry.forwards_to(oak, on(119)) is none
  expect registry.rename("ann", elm, oak, on(119)) fails :resting_until(on(130))
}

test "the longest rest counts from the closing, or from a resting name's own release" {
  var registry = with_oak_resting()
  registry.claim("ann", elm, on(0))
  expect registry.close_account("ann", on(110)) == ends([(oak, 117), (elm, 128)])
  for days in 110..=270 by 10 {
    for name in [oak, elm] { expect registry.look_up(name, on(days)) is :retired(_) }
  }

  expect registry.free_at(oak, on(270)) == on(280) and registry.look_up(oak, on(280)) == :free
  expect registry.look_up(elm, on(280)) == retired_until(290)
  expect registry.look_up(elm, on(290)) == :free
}

test "a closing keeps the rest that a name was reclaimed from, and the name then starts afresh" {
  var registry = Registry.new()
  registry.claim("ann", oak, on(0))
  _ = registry.release("ann", oak, on(10))
  _ = registry.look_up(oak, on(17))
  registry.claim("ann", oak, on(20))
  expect registry.close_account("ann", on(20)) == ends([(oak, 31)])

  owner = each("bob", "ann")
  registry.claim(owner, oak, on(31))
  expect registry.release(owner, oak, on(31)) == on(38)
}

test "closing an account that has nothing changes nothing" {
  var registry = with_some_of_everything()
  expect registry.close_account("cy", each(on(-1000), on(106), on(1000))).is_empty()
  expect registry == with_some_of_everything()
}

test "a closing leaves someone else's old name alone, though it led to a name that's retired" {
  var registry = Registry.new()
  registry.claim("bob", oak, on(0))
  _ = registry.rename("bob", oak, elm, on(1000))
  _ = registry.release("bob", elm, on(1000))
  registry.claim("ann", elm, on(1007))
  expect registry.close_account("ann", on(1007)) == ends([(elm, 1014)])
  expect registry.resting_names("bob", on(1007)) == [oak]

  registry.claim("bob", elm, on(1014))
  expect registry.forwards_to(oak, on(1014)) == elm
}
