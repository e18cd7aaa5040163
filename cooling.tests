// The helpers that all of the registry's tests share, and then the tests of the queries. Each other
// rule's tests are beside its code in registry/.

const day = 24h

fn on(days: Int) -> Moment { Moment.epoch() + day * days }

const oak = Name.exact("oak")
const elm = Name.exact("elm")
const ash = Name.exact("ash")
const fir = Name.exact("fir")
const yew = Name.exact("yew")

fn held_since(owner: Str, days: Int) -> Status { :held(Holding { owner, since: on(days) }) }

fn resting_for_ann(days: Int, forwards_to: Name? = none) -> Status {
  :resting(Resting { last_owner: "ann", until: on(days), forwards_to })
}

fn retired_until(days: Int) -> Status { :retired(Retired { until: on(days) }) }

// What a closing returns, given each name with the day on which it comes free.
fn ends(pairs: [(Name, Int)]) -> Map<Name, Moment> { Map.of(pairs, pair => (pair.0, on(pair.1))) }

// Releases a name of Ann's, or renames it to `successor`.
fn give_up(edit registry: Registry, name: Name, successor: Name?, now: Moment) -> Moment {
  if successor is some(to) {
    registry.rename("ann", name, to, now)
  } else {
    registry.release("ann", name, now)
  }
}

fn with_oak_claimed_on_day_1000() -> Registry {
  var registry = Registry.new()
  registry.claim("ann", oak, on(1000))
  registry
}

// Ann has held oak for 100 days, so it rests for 17.
fn with_oak_resting() -> Registry {
  var registry = Registry.new()
  registry.claim("ann", oak, on(0))
  expect registry.release("ann", oak, on(100)) == on(117)
  registry
}

// Ann has gone from oak, which rests until day 117, to elm, which rests until day 107, to ash.
fn renamed_twice() -> Registry {
  var registry = Registry.new(Policy { max_resting: 2 })
  registry.claim("ann", oak, on(0))
  expect registry.rename("ann", oak, elm, on(100)) == on(117)
  expect registry.rename("ann", elm, ash, on(100)) == on(107)
  registry
}

// A reclaimed name, a rest that a lookup has extended and forwarding are all in here.
fn with_some_of_everything() -> Registry {
  var registry = renamed_twice()
  _ = registry.look_up(oak, on(106))
  registry.claim("ann", elm, on(106))
  registry.claim("bob", fir, on(106))
  registry
}

// Ann holds ash, and is at her cap, with oak resting until day 117 and elm until day 108.
fn at_the_cap() -> Registry {
  var registry = Registry.new(Policy { max_resting: 2 })
  registry.claim("ann", oak, on(0))
  registry.claim("ann", ash, on(0))
  _ = registry.release("ann", oak, on(100))
  registry.claim("ann", elm, on(101))
  _ = registry.release("ann", elm, on(101))
  registry
}

// Ann has a cap of 1 and holds elm. Oak rests for her until day 7, and ash for Bob.
fn with_no_room() -> Registry {
  var registry = Registry.new(Policy { max_resting: 1 })
  for name in [oak, elm] { registry.claim("ann", name, on(0)) }
  registry.claim("bob", ash, on(0))
  _ = registry.release("ann", oak, on(0))
  _ = registry.release("bob", ash, on(0))
  registry
}

// Ann's second account has held oak since day 0.
fn with_a_duplicate() -> Registry {
  var registry = Registry.new()
  registry.claim("ann-2", oak, on(0))
  registry
}

test "an owner's list has just the names that they hold" {
  var registry = Registry.new()
  expect registry.held_names("ann") == []

  for name in [oak, elm] { registry.claim("ann", name, on(0)) }
  registry.claim("bob", fir, on(0))
  expect registry.held_names("ann").sorted_by(name => name.text[..]) == [elm, oak]

  _ = registry.release("ann", elm, on(1))
  _ = registry.rename("ann", oak, ash, on(1))
  expect registry.held_names("ann") == [ash] and registry.held_names("bob") == [fir]

  _ = registry.rename("ann", ash, oak, on(2))
  expect registry.held_names("ann") == [oak]
}

test "an owner who holds nothing takes up no list" { expect with_oak_resting().held_by.is_empty() }

test "a query doesn't count as a lookup" {
  var registry = Registry.new()
  registry.claim("ann", oak, on(0))
  _ = registry.rename("ann", oak, elm, on(100))
  expect registry.claim_refusal("ann", oak, on(116)) is none
  expect registry.claim_refusal("bob", oak, on(116)) == :resting_until(on(117))
  expect registry.claim_refusal("ann", elm, on(116)) == :already_yours
  expect registry.claim_refusal("bob", elm, on(116)) == :taken
  expect registry.status(oak, on(116)) == resting_for_ann(117, elm)
  expect registry.forwards_to(oak, on(116)) == elm and registry.free_at(oak, on(116)) == on(117)
  registry.claim("bob", oak, on(117))
}

test "a refusal can be shown to the owner" {
  expect "{Refusal.resting_until(on(1))}" == "that name is resting until 1970-01-02T00:00:00.000Z"
  expect "{Refusal.taken}" == "that name is taken"
  expect "{Refusal.already_yours}" == "you already hold that name"
  expect "{Refusal.not_yours}" == "you don't hold that name"
  expect "{Refusal.too_early_until(on(1))}"
    == "that date is too early to give up the name, which you can do from 1970-01-02T00:00:00.000Z"
}
