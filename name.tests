test "a typed name is the same however it's typed" {
  expect Name.typed(" Ann\t") == Name.typed("ann")
  expect Name.typed("ZOE\u{308}") == Name.typed("zo\u{eb}")
  expect Name.typed("zoe") != Name.typed("zo\u{eb}")
}

test "case and whitespace are ignored beyond ASCII too" {
  expect Name.typed("Straße") == Name.typed("STRASSE")
  expect Name.typed("ΟΔΟΣ") == Name.typed("οδος")
  expect Name.typed("\u{a0}ann\u{3000}") == Name.typed("ann")
}

test "typed names that differ in the middle stay apart" {
  expect Name.typed("an n") != Name.typed("ann") and Name.typed("an_n") != Name.typed("ann")
}

// Look-alikes are the caller's to rule out (see README.md).
test "typed names stay apart by invisible characters, wide letters and the case of a Turkish i" {
  expect Name.typed("ann\u{200b}") != Name.typed("ann")
    and Name.typed("ａｎｎ") != Name.typed("ann")
  expect Name.typed("IŞIK") != Name.typed("ışık") and Name.typed("İPEK") != Name.typed("ipek")
}

// Otherwise a name that's shown to someone, and typed back in, could be another name.
test "a typed name's text is the same name" (text: Text) {
  name = Name.typed(text)
  expect Name.typed("{name}") == name and Name.typed(" {text}\n") == name
}

test "an exact name keeps its spelling" {
  expect Name.exact("aB3") != Name.exact("ab3")
  expect "{Name.exact("aB3")}" == "aB3"
}

test "any exact name keeps its text" (text: Text) { expect Name.exact(text).text == text }
