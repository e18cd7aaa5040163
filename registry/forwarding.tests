test "forwarding follows later renames, and outlasts the names in between" {
  var registry = renamed_twice()
  expect registry.forwards_to(oak, on(100)) == ash and registry.forwards_to(elm, on(100)) == ash
  expect registry.forwards_to(ash, on(100)) is none

  registry.claim("bob", elm, on(107))
  _ = registry.rename("bob", elm, fir, on(108))
  expect registry.forwards_to(oak, on(116)) == ash
  expect registry.forwards_to(oak, on(117)) is none
}

test "an old name doesn't lead to whoever takes its successor" {
  var registry = renamed_twice()
  expect registry.release("ann", ash, on(107)) == on(107) + day * 77 / 10
  expect registry.forwards_to(oak, on(107)) is none

  registry.claim("bob", ash, on(115))
  expect registry.forwards_to(oak, on(115)) is none
  _ = registry.rename("bob", ash, fir, on(115))
  expect registry.forwards_to(oak, on(115)) is none
}

test "forwarding resumes when the owner reclaims the successor" {
  var registry = renamed_twice()
  _ = registry.release("ann", ash, on(107))
  registry.claim("ann", ash, on(108))
  expect registry.forwards_to(oak, on(108)) == ash
}

test "a rest keeps the name that it leads to after that's swept, and forwards once it's claimed" {
  var registry = Registry.new()
  registry.claim("ann", oak, on(0))
  _ = registry.rename("ann", oak, elm, on(500))
  _ = registry.release("ann", elm, on(500))
  expect registry.sweep(on(510)) == 1
  expect registry.forwards_to(oak, on(510)) is none and bytes.encode(registry).contains("elm")

  registry.claim("ann", elm, on(520))
  expect registry.forwards_to(oak, on(520)) == elm
}

test "a rename leaves the forwarding to an owner's other names alone" {
  var registry = renamed_twice()
  registry.claim("ann", elm, on(101))
  _ = registry.rename("ann", elm, fir, on(101))
  expect registry.forwards_to(oak, on(101)) == ash and registry.forwards_to(elm, on(101)) == fir
}

test "claiming and releasing an unrelated name moves no forwarding" {
  var registry = Registry.new()
  registry.claim("ann", oak, on(0))
  _ = registry.rename("ann", oak, elm, on(100))
  registry.claim("ann", ash, on(101))
  registry.claim("ann", fir, on(101))
  expect registry.forwards_to(oak, on(101)) == elm

  _ = registry.release("ann", ash, on(102))
  expect registry.forwards_to(oak, on(102)) == elm
}
