// Runs a large registry through each call, and prints how long that takes.
import bytes
import cooling { Name, Policy, Registry }

const owners = 500_000
const large_cap = 5000

data WrongAnswer { step: Text }

fn on(day: Int) -> Moment { Moment.epoch() + 24h * day }
fn name(prefix: Str, n: Int) -> Name { Name.exact("{prefix}{n}") }

fn timed<E>(step: Str, work: fn() -> Bool fails E) {
  start = Clock.monotonic()
  if not work() { fail WrongAnswer { step } }
  Console.print("{step}: {(Clock.monotonic() - start).ms()} ms")
}

fn many_owners() {
  var registry = Registry.new()
  timed("{owners} claims", () => {
    for n in 0..owners { registry.claim("{n}", name("old", n), on(0)) }
    true
  })

  timed("{owners} renames", () => {
    for n in 0..owners {
      _ = registry.rename("{n}", name("old", n), name("new", n), on(100))
    }

    true
  })

  timed("{owners} lookups", () => {
    for n in 0..owners {
      :resting(resting) = registry.look_up(name("old", n), on(110)) else return false
      if resting.forwards_to != name("new", n) { return false }
    }

    true
  })

  timed("saving and reading", () => bytes.try_decode<Registry>(bytes.encode(registry)) == registry)
  timed("a sweep", () => registry.sweep(on(124)) == owners)
}

// The slowest case, since a rename visits each of its owner's rests.
fn one_long_chain() {
  var registry = Registry.new(Policy { max_resting: large_cap })
  registry.claim("ann", name("n", 0), on(0))
  timed("{large_cap} renames by one owner", () => {
    for n in 0..large_cap {
      _ = registry.rename("ann", name("n", n), name("n", n + 1), on(0))
    }

    registry.forwards_to(name("n", 0), on(0)) == name("n", large_cap)
  })
}

fn main() {
  many_owners()
  one_long_chain()
}
