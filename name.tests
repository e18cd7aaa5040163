test "a typed name is the same however it's typed" {
  expect Name.typed(" Ann\t") == Name.typed("ann")
  expect Name.typed("ZOE\u{308}") == Name.typed("zo\u{eb}")
  expect Name.typed("zoe") != Name.typed("zo\u{eb}")
}

test "an exact name keeps its spelling" {
  expect Name.exact("aB3") != Name.exact("ab3")
  expect "{Name.exact("aB3")}" == "aB3"
}
