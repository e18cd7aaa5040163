import ../time_limits { end_of_time, start_of_time }

// ---- A release or a rename that's too early ----

// Such a date may come from a clock that was reset, or from an old request that arrives late.
test "a release or a rename that's dated before the claim is refused, and the hold carries on" {
  var registry = with_oak_claimed_on_day_1000()
  (successor, early) = (each(none, some(elm)), each(on(0), on(910)))
  expect give_up(edit registry, oak, successor, early) fails :too_early_until(on(1000))
  expect registry == with_oak_claimed_on_day_1000()
  expect registry.claim("bob", oak, each(on(1000), on(1007))) fails :taken
  expect give_up(edit registry, oak, successor, on(1010)) == on(1018)
}

test "a name can be given up from the very moment of its claim" {
  var registry = with_oak_claimed_on_day_1000()
  (successor, early) = (each(none, some(elm)), each(on(0), on(827), on(1000) - 1us))
  expect give_up(edit registry, oak, successor, early) fails :too_early_until(on(1000))
  expect give_up(edit registry, oak, successor, on(1000)) == on(1007)
  registry.claim("bob", oak, on(1007))
}

test "a reclaimed name can't be given up until its interrupted rest fits in the longest rest" {
  var registry = Registry.new()
  registry.claim("ann", oak, on(0))
  expect registry.release("ann", oak, on(1000)) == on(1090)
  registry.claim("ann", oak, on(5))

  (successor, early) = (each(none, some(elm)), each(on(4), on(5), on(910) - 1us))
  expect give_up(edit registry, oak, successor, early) fails :too_early_until(on(910))
  expect registry.claim_refusal("bob", oak, on(1001)) == :taken
  expect give_up(edit registry, oak, successor, on(910)) == on(1090)
}

test "a date that's too early is refused after :not_yours, and before a fault of the new name" {
  var registry = with_oak_claimed_on_day_1000()
  expect registry.rename("ann", oak, elm, on(0)) fails :too_early_until(on(1000))
  expect registry.status(elm, on(0)) == :free

  registry.claim("bob", elm, on(1000))
  expect registry.rename("ann", oak, each(elm, oak), on(0)) fails :too_early_until(on(1000))
  expect registry.release("bob", oak, on(0)) fails :not_yours
  expect registry.rename("bob", oak, ash, on(0)) fails :not_yours
}

// Ann has a cap of 1, and ash rests for her until day 1010. She claimed oak on day 1000.
fn with_no_room_until_day_1010() -> Registry {
  var registry = Registry.new(Policy { max_resting: 1 })
  registry.claim("ann", ash, on(1003))
  _ = registry.release("ann", ash, on(1003))
  registry.claim("ann", oak, on(1000))
  registry
}

test "a date that's too early is refused before the cap is" {
  var registry = with_no_room_until_day_1010()
  successor = each(none, some(elm))
  expect give_up(edit registry, oak, successor, on(0)) fails :too_early_until(on(1000))
  expect give_up(edit registry, oak, successor, on(1000)) fails :no_room_until(on(1010))
  expect give_up(edit registry, oak, successor, on(1010)) == on(1018)
}

test "going back to an old name can be too early" {
  var registry = with_no_room_until_day_1010()
  expect registry.rename("ann", oak, ash, on(0)) fails :too_early_until(on(1000))
  expect registry.rename("ann", oak, ash, on(1000)) == on(1007)
}

test "a call that's too early retires no rest to make room" {
  var registry = Registry.new(Policy { max_resting: 1 })
  registry.claim("ann", ash, on(0))
  _ = registry.release("ann", ash, on(0))
  registry.claim("ann", oak, on(1000))
  expect give_up(edit registry, oak, each(none, some(elm)), on(10)) fails :too_early_until(on(1000))
  expect registry.resting_names("ann", on(1)) == [ash]
}

// It's really day 1000, but nothing in the registry shows that.
test "an early date that isn't refused still starts a rest early" {
  var registry = Registry.new()
  registry.claim("ann", oak, on(0))
  expect registry.release("ann", oak, on(10)) == on(18)
  registry.claim("bob", oak, on(1000))
}

// ---- Closings and merges ----

test "a closing that's too early for any name is refused whole, until it's in time for all" {
  var registry = Registry.new()
  claims = [(ash, 0), (oak, 1000), (elm, 1100)]
  for (name, days) in if each(true, false) { claims.reversed() } else { copy claims[..] } {
    registry.claim("ann", name, on(days))
  }

  before = copy registry
  early = each(on(0), on(1000), on(1100) - 1us)
  expect registry.close_account("ann", early) fails :too_early_until(on(1100))
  expect registry == before and Set.of(registry.held_names("ann")) == Set.of([ash, oak, elm])
  expect registry.close_account("ann", on(1100)) == ends([(ash, 1190), (oak, 1117), (elm, 1107)])
}

test "a closing waits for the latest claim, and for the rests that names were reclaimed from" {
  var registry = Registry.new()
  registry.claim("ann", oak, on(0))
  _ = registry.release("ann", oak, on(1000))
  registry.claim("ann", oak, on(5))

  (claimed, earliest) = each((900, 910), (920, 920))
  registry.claim("ann", elm, on(claimed))
  early = each(on(4), on(900), on(earliest) - 1us)
  expect registry.close_account("ann", early) fails :too_early_until(on(earliest))
  expect registry.close_account("ann", on(earliest)).get(oak) == on(1090)
}

test "a merge is never too early, and the names are no easier to give up after it" {
  var registry = with_oak_claimed_on_day_1000()
  registry.merge_account("ann", "ann-2", on(0))
  expect registry.release("ann-2", oak, on(0)) fails :too_early_until(on(1000))
}

// ---- Dates that are too late ----

test "an owner whose claim is dated far in the future keeps the name until that date" {
  var registry = Registry.new()
  registry.claim("ann", oak, on(1_000_000))
  expect registry.release("ann", oak, on(10)) fails :too_early_until(on(1_000_000))
  expect registry.holder(oak) == "ann"
}

test "a name that's reclaimed from a release far in the future is kept until that date is near" {
  var registry = Registry.new()
  registry.claim("ann", oak, on(0))
  expect registry.release("ann", oak, on(1_000_000)) == on(1_000_090)
  registry.claim("ann", oak, on(10))
  expect registry.release("ann", oak, on(10)) fails :too_early_until(on(999_910))
}

test "a wrong date far in the future stays with a name that's reclaimed, and with no other" {
  var registry = with_oak_resting()
  registry.claim("bob", elm, on(1_000_000))
  _ = registry.release("bob", elm, on(1_000_000))
  expect registry.free_at(oak, on(101)) == on(117)

  registry.claim("bob", elm, on(101))
  expect registry.release("bob", elm, on(101)) fails :too_early_until(on(999_827))
}

test "a release that's dated far in the future only delays a closing if the name is reclaimed" {
  var registry = Registry.new()
  registry.claim("ann", oak, on(0))
  _ = registry.release("ann", oak, on(1_000_000))
  if each(true, false) {
    registry.claim("ann", oak, on(10))
    expect registry.close_account("ann", on(10)) fails :too_early_until(on(999_910))
  } else {
    expect registry.close_account("ann", on(10)) == ends([(oak, 1_000_090)])
  }
}

test "a claim that's dated too late takes a resting name, and frees no other" {
  var registry = with_no_room()
  registry.claim("cy", oak, on(1000))
  expect registry.holder(oak) == "cy" and registry.free_at(ash, on(2)) == on(7)
}

test "a sweep that's dated too late ends a rest early" {
  var registry = with_oak_resting()
  expect registry.sweep(on(1000)) == 1
  registry.claim("bob", oak, on(101))
}

test "a closing that's dated too late cuts no rest short" {
  var registry = Registry.new()
  registry.claim("ann", oak, on(0))
  _ = registry.release("ann", oak, on(10))
  expect registry.close_account("ann", on(1000)).is_empty()
  expect registry.status(oak, on(1000)) == :free

  expect registry.status(oak, on(11)) == retired_until(18)
  expect registry.claim("bob", oak, on(11)) fails :resting_until(on(18))
  expect registry.sweep(on(18) - 1us) == 0
  expect registry.sweep(on(18)) == 1 and registry == Registry.new()
}

// ---- The end of time ----

test "a rest that would run past the end of time stops there" {
  var registry = Registry.new()
  registry.claim("ann", oak, start_of_time)
  expect registry.release("ann", oak, end_of_time - day) == end_of_time
  expect registry.look_up(oak, end_of_time - 1us)
    == :resting(Resting { last_owner: "ann", until: end_of_time })
  registry.claim("bob", oak, end_of_time)
}

test "a claim at the end of time can be given up then, and a rest that ends then a little sooner" {
  var registry = Registry.new()
  registry.claim("ann", oak, end_of_time)
  expect registry.release("ann", oak, start_of_time) fails :too_early_until(end_of_time)
  expect registry.release("ann", oak, end_of_time) == end_of_time

  registry.claim("ann", oak, start_of_time)
  expect registry.release("ann", oak, start_of_time) fails :too_early_until(end_of_time - day * 180)
  expect registry.release("ann", oak, end_of_time - day * 180) == end_of_time
}

test "a closing at the end of time returns no names, since none can rest" {
  var registry = with_oak_claimed_on_day_1000()
  expect registry.close_account("ann", end_of_time).is_empty()
  expect registry.holder(oak) is none
}

// ---- Repeated requests ----

test "a release or a rename that's delivered again doesn't end a later hold" {
  var registry = with_oak_resting()
  registry.claim("ann", oak, on(105))
  expect give_up(edit registry, oak, each(none, some(elm)), on(100)) fails :too_early_until(on(105))
  expect registry.status(elm, on(100)) == :free
  expect registry.claim("bob", oak, on(122)) fails :taken
  expect registry.release("ann", oak, on(105)) == on(122)
}

test "a closing that's delivered again doesn't retire names that were claimed since" {
  var registry = Registry.new()
  registry.claim("ann", oak, on(0))
  _ = registry.close_account("ann", on(100))
  registry.claim("ann", elm, on(150))
  registry.claim("ann", fir, on(160))
  expect registry.close_account("ann", each(on(100), on(155))) fails :too_early_until(on(160))
  expect Set.of(registry.held_names("ann")) == Set.of([elm, fir])
  expect registry.close_account("ann", on(160)) == ends([(elm, 168), (fir, 167)])
}

// README.md leaves the repeats in these four tests for the caller to drop.
test "a repeated release isn't caught if the name was reclaimed at the same moment" {
  var registry = with_oak_resting()
  registry.claim("ann", oak, on(100))
  expect registry.release("ann", oak, on(100)) == on(117)
}

test "a repeated claim takes back a name that was released since, with its old date" {
  var registry = with_oak_resting()
  registry.claim("ann", oak, on(0))
  expect registry.status(oak, on(101)) == held_since("ann", 0)
}

test "a repeated closing retires a name that was claimed and released since" {
  var registry = Registry.new()
  _ = registry.close_account("ann", on(100))
  registry.claim("ann", elm, on(150))
  _ = registry.release("ann", elm, on(160))
  expect registry.close_account("ann", on(100)) == ends([(elm, 168)])
}

test "a repeated merge moves a name that the duplicate's id has claimed since" {
  var registry = with_a_duplicate()
  registry.merge_account("ann-2", "ann", on(100))
  registry.claim("ann-2", elm, on(150))
  registry.merge_account("ann-2", "ann", on(100))
  expect registry.status(elm, on(150)) == held_since("ann", 150)
}
