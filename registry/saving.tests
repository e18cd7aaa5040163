import codec

// ---- Reading back ----

fn read_back(saved: [u8]) -> Registry {
  bytes.try_decode<Registry>(saved) else panic("it reads back")
}

test "a saved registry carries on where it left off" {
  var registry = read_back(bytes.encode(renamed_twice()))
  expect registry == renamed_twice()
  expect registry.forwards_to(oak, on(101)) == ash
  expect registry.claim("bob", oak, on(101)) fails :resting_until(on(117))
  expect registry.rename("ann", ash, fir, on(101)) fails :no_room_until(on(107))
}

// ---- Bytes that are refused ----

test "saved bytes that are cut short aren't read" {
  saved = bytes.encode(renamed_twice())
  for size in 0..saved.size { expect bytes.try_decode<Registry>(saved[..size]) is none }
}

test "saved bytes whose two maps disagree aren't read" {
  var saved = bytes.encode(with_oak_resting())
  saved[saved.find_bytes("ann") else panic("the owner is saved")] = 'A'
  expect bytes.try_decode<Registry>(saved) is none
}

test "saved bytes that give one name two owners aren't read" {
  var registry = Registry.new()
  registry.claim("ann", oak, on(0))
  registry.claim("bob", elm, on(0))
  expect bytes.try_decode<Registry>(bytes.encode(registry).replace("elm", "ash")) is not none
  expect bytes.try_decode<Registry>(bytes.encode(registry).replace("elm", "oak")) is none
}

test "saved bytes in which a hold keeps someone else's id aren't read" {
  var registry = with_oak_resting()
  registry.claim("ann", oak, on(110))
  var saved = bytes.encode(registry)
  saved[saved.find_bytes("ann") else panic("the owner is saved")] = 'A'
  expect bytes.try_decode<Registry>(saved) is none
}

// This is written just as a Registry is, but doesn't have to keep its rules.
data Forged is Bytes {
  policy: Policy,
  entries: Map<Name, Entry>,
  released_by: Map<Text, Set<Name>>,
}

fn read_back_under(policy: Policy, registry: Registry) -> Registry? {
  forged = Forged { policy, entries: registry.entries, released_by: registry.released_by }
  bytes.try_decode<Registry>(bytes.encode(forged))
}

test "saved bytes with an owner over the cap aren't read" {
  expect read_back_under(Policy { max_resting: 2 }, at_the_cap()) == at_the_cap()
  expect read_back_under(Policy { max_resting: 1 }, at_the_cap()) is none
}

test "saved bytes with a rest that's too long aren't read" {
  policy = Policy { longest_earned_rest: day * 7, longest_rest: day * 17 }
  expect read_back_under(policy, with_oak_resting()) is not none
  expect read_back_under(Policy { ..policy, longest_rest: day * 17 - 1us }, with_oak_resting())
    is none
}

test "saved bytes with a name that's retired for too long aren't read" {
  var registry = with_oak_resting()
  _ = registry.close_account("ann", on(110))
  policy = Policy { longest_earned_rest: day * 7, longest_rest: day * 17 }
  expect read_back_under(policy, registry) is not none
  expect read_back_under(Policy { ..policy, longest_rest: day * 17 - 1us }, registry) is none
}

// ---- What's erased ----

test "a closing erases the id from a reclaimed name and a rest that has ended, and where they led" {
  var registry = with_some_of_everything()
  _ = registry.close_account("ann", each(on(106), on(1000)))
  saved = bytes.encode(registry)
  expect not saved.contains("ann") and saved.utf8_lossy().count("ash") == 1
}

test "a merge erases the id from a reclaimed name, which keeps the rest that it interrupted" {
  var registry = with_a_duplicate()
  _ = registry.release("ann-2", oak, on(10))
  _ = registry.look_up(oak, on(17))
  registry.claim("ann-2", oak, on(20))
  registry.merge_account("ann-2", "ann", on(20))

  saved = bytes.encode(registry)
  expect not saved.contains("ann-2")

  var restored = read_back(saved)
  expect restored.release("ann", oak, on(20)) == on(31)
}

const realname = Name.exact("realname")

fn with_a_rename_undone() -> Registry {
  var registry = Registry.new()
  registry.claim("ann", oak, on(0))
  _ = registry.rename("ann", oak, realname, on(10))
  _ = registry.rename("ann", realname, oak, on(11))
  expect registry.sweep(on(1000)) == 1
  registry
}

test "a rename that was undone leaves nothing in the saved bytes once it's swept" {
  var registry = with_a_rename_undone()
  expect not bytes.encode(registry).contains("realname")
  expect registry.release("ann", oak, on(1000)) == on(1090)
}

// ---- Bytes from earlier versions ----

// Users have bytes like these on disk, so never write them again to get a test to pass.
fn from_hex(lines: [Str]) -> List<u8> { codec.from_hex(lines.join("")) else panic("it's hex") }

// A caller's own type, which was written as three bytes and then its registry.
data Service is Bytes { usernames: Registry }

fn read_in_a_service(saved: [u8]) -> Service {
  bytes.try_decode<Service>(concat([[0x81, 0x61, 0xeb], saved])) else panic("it reads back")
}

// The first release wrote these for `with_some_of_everything`.
const first_format = from_hex([
  "83bf34ddb7abed86d10f3d588378eb8edde0b4fc021c00a0e3d08c1d0040c7a119011d00c0b77d12",
  "070a1d00806ffb240e6243616e6e6181d8f3436f616b6881d8f3436f616bc1fab2851a02c80bab1c",
  "5b99fa9b43616e6e81d8f3436173681d008021a8db071d008021a8db071d0000f5fc6d0981d8f343",
  "617368c10fa0837001ab1cb3b9e01d008021a8db0743616e6e81d8f343656c6dc10fa0837001ab1c",
  "b3b9851a02c80bab1c5b99fa9b43616e6e81d8f3436173681d008021a8db07001d0020057968081d",
  "00c02d5b540843616e6e81d8f343666972c10fa0837001ab1cb3b9e01d00c02d5b540843626f62",
])

test "a registry that was saved in the first format still means the same" {
  var registry = read_back(first_format)
  expect registry == with_some_of_everything()
  expect registry.status(oak, on(106))
    == :resting(Resting { last_owner: "ann", until: on(120), forwards_to: ash })
  expect registry.release("ann", elm, on(106)) == on(113)
}

// The release before accounts could be listed wrote these. In them, user-4711 claimed oak on day 0
// and renamed it to elm on day 100, and Bob claimed fir on day 0.
const before_listing = from_hex([
  "83bf34ddb7abed86d10f3d588378eb8edde0b4fc051c00a0e3d08c1d0040c7a119011d00c0b77d12",
  "070a1d00806ffb240e6249757365722d343731316181d8f3436f616b6681d8f3436f616bc1fab285",
  "1a02c80bab1c5b99fa9b49757365722d3437313181d8f343656c6d1d008021a8db071d008021a8db",
  "071d00e06ea3310981d8f343666972c10fa0837001ab1cb3b9e00043626f6281d8f343656c6dc10f",
  "a0837001ab1cb3b9e01d008021a8db0749757365722d34373131",
])

test "a registry that was saved before accounts could be listed lists them, and is saved as it was" {
  registry = read_back(before_listing)
  expect registry.held_names("user-4711") == [elm] and registry.held_names("bob") == [fir]
  expect bytes.encode(registry) == before_listing
}

test "an old registry that was saved inside a caller's own type lists its accounts" {
  expect read_in_a_service(before_listing).usernames.held_names("user-4711") == [elm]
}

test "an account in an old saved registry can be closed, and its id is then erased" {
  var registry = read_back(before_listing)
  expect registry.held_names("user-4711") == [elm]
  expect registry.close_account("user-4711", on(110)) == ends([(oak, 117), (elm, 118)])

  saved = bytes.encode(registry)
  expect not saved.contains("user-4711")

  restored = read_back(saved)
  expect restored.status(oak, on(110)) == retired_until(117)
  expect restored.status(elm, on(110)) == retired_until(118)
  expect restored.status(fir, on(110)) == :held(Holding { owner: "bob", since: on(0) })
}

test "an account in an old saved registry can be merged" {
  var registry = read_back(before_listing)
  registry.merge_account("user-4711", "ann", on(110))
  expect registry.status(oak, on(110)) == resting_for_ann(117, elm)
  expect not bytes.encode(registry).contains("user-4711")
}

// A release in which a hold kept where it had forwarded wrote these for `with_a_rename_undone`.
const with_a_trace = from_hex([
  "83bf34ddb7abed86d10f3d588378eb8edde0b4fc051c00a0e3d08c1d0040c7a119011d00c0b77d12",
  "070a1d00806ffb240e606281d8f3436f616bc10fa0837001ab1cb3b9851a02c80bab1c5b99fa9b43",
  "616e6e81d8f3487265616c6e616d651c00c0692ac91c00c0692ac91d00c024196a011c00204148dd",
  "43616e6e",
])

test "an old registry loses where a held name once forwarded as it's read, and nothing else" {
  expect with_a_trace.contains("realname")

  var registry = read_back(with_a_trace)
  expect not bytes.encode(registry).contains("realname")
  expect registry == with_a_rename_undone()
  expect registry.release("ann", oak, on(1000)) == on(1090)
  expect not bytes.encode(read_in_a_service(with_a_trace)).contains("realname")
}
