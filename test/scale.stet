// Runs a large registry through each call, and prints how long that takes.
import bytes
import cooling { Name, Policy, Registry }

const owners = 500_000
const large_cap = 5000
const large_account = 500_000

data WrongAnswer { step: Text }

fn on(day: Int) -> Moment { Moment.epoch() + 24h * day }
fn name(prefix: Str, n: Int) -> Name { Name.exact("{prefix}{n}") }

fn timed<E>(step: Str, work: fn() -> Bool fails E) {
  start = Clock.monotonic()
  if not work() { fail WrongAnswer { step } }
  Console.print("{step}: {(Clock.monotonic() - start).ms()} ms")
}

fn many_owners() {
  var registry = Registry.new()
  timed("{owners} claims", () => {
    for n in 0..owners { registry.claim("{n}", name("old", n), on(0)) }
    true
  })

  timed("{owners} renames", () => {
    for n in 0..owners {
      _ = registry.rename("{n}", name("old", n), name("new", n), on(100))
    }

    true
  })

  timed("{owners} lookups", () => {
    for n in 0..owners {
      :resting(resting) = registry.look_up(name("old", n), on(110)) else return false
      if resting.forwards_to != name("new", n) { return false }
    }

    true
  })

  timed("saving and reading", () => bytes.try_decode<Registry>(bytes.encode(registry)) == registry)
  timed("a sweep", () => registry.sweep(on(124)) == owners)
  timed("{owners} listings", () => {
    for n in 0..owners {
      if registry.held_names("{n}") != [name("new", n)] { return false }
    }

    true
  })

  timed("{owners} closings", () => {
    for n in 0..owners {
      if registry.close_account("{n}", on(200)).get(name("new", n)) != on(217) { return false }
    }

    true
  })
}

// Each save writes the whole registry, however little has changed.
fn saves() {
  var registry = Registry.new(), size = 0
  for wanted in [10_000, 100_000, 1_000_000] {
    for n in size..wanted { registry.claim("user-{n}", name("name", n), on(20_000)) }
    size = wanted

    var saved = List<u8>()
    timed("saving {size} names 10 times", () => {
      for _ in 0..10 { saved = bytes.encode(registry) }
      true
    })

    timed("reading those {saved.size} bytes", () => bytes.try_decode<Registry>(saved) is not none)
  }
}

// At the cap, each rename retires a rest, and only a sweep forgets those.
fn renames_at_the_cap() {
  var registry = Registry.new(Policy { max_resting: 1 })
  registry.claim("ann", name("n", 0), on(0))
  timed("{large_account} renames at the cap", () => {
    for n in 0..large_account {
      _ = registry.rename("ann", name("n", n), name("n", n + 1), on(n * 10))
    }

    true
  })

  timed("sweeping those rests", () => registry.sweep(on(large_account * 10)) == large_account)
}

// An owner's calls are no slower for all the other names that they hold.
fn one_large_account() {
  var registry = Registry.new()
  timed("{large_account} claims by one owner", () => {
    for n in 0..large_account { registry.claim("ann", name("n", n), on(0)) }
    true
  })

  timed("releasing and reclaiming each", () => {
    for n in 0..large_account {
      _ = registry.release("ann", name("n", n), on(100))
      registry.claim("ann", name("n", n), on(100))
    }

    true
  })

  timed("listing them", () => registry.held_names("ann").size == large_account)
  timed("closing that account", () => registry.close_account("ann", on(200)).size == large_account)
  timed("sweeping its names", () => registry.sweep(on(227)) == large_account)
}

// The slowest case, since a rename visits each of its owner's rests.
fn one_long_chain() {
  var registry = Registry.new(Policy { max_resting: large_cap })
  registry.claim("ann", name("n", 0), on(0))
  timed("{large_cap} renames by one owner", () => {
    for n in 0..large_cap {
      _ = registry.rename("ann", name("n", n), name("n", n + 1), on(0))
    }

    registry.forwards_to(name("n", 0), on(0)) == name("n", large_cap)
  })
}

// A merge is no slower for all the other names in the registry, or those that the account has.
fn many_merges() {
  var registry = Registry.new()
  for n in 0..owners { registry.claim("{n}", name("n", n), on(0)) }
  timed("{owners} merges into one account", () => {
    for n in 0..owners { registry.merge_account("{n}", "ann", on(100)) }
    true
  })

  timed("merging that account", () => {
    registry.merge_account("ann", "bob", on(100))
    true
  })

  timed("listing its names", () => registry.held_names("bob").size == owners)
}

// The slowest merge, since two accounts that are both at the cap have their rests put in order.
fn two_full_accounts() {
  cap = large_account / 2
  var registry = Registry.new(Policy { max_resting: cap })
  for n in 0..large_account {
    (owner, now) = (if n < cap { "ann" } else { "ann-2" }, on(0) + 1s * (n * 7919 % large_account))
    registry.claim(owner, name("n", n), now)
    _ = registry.release(owner, name("n", n), now)
  }

  fits_at = on(7) + 1s * (cap - 1)
  timed("refusing to merge {large_account} rests", () => {
    registry.merge_account("ann-2", "ann", fits_at - 1us) catch refusal {
      return refusal == :no_room_until(fits_at)
    }

    false
  })

  timed("merging them once half have ended", () => {
    registry.merge_account("ann-2", "ann", fits_at)
    true
  })

  timed("listing the others", () => registry.resting_names("ann", fits_at).size == cap)
}

fn main() {
  many_owners()
  saves()
  renames_at_the_cap()
  one_large_account()
  one_long_chain()
  many_merges()
  two_full_accounts()
}
