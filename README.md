# cooling
A registry of owned names, such as usernames, channels or short links. A name that's released rests before anyone else can have it, so that a new owner doesn't receive what was meant for the old one. Meanwhile its last owner can take it back, and after a rename it forwards to their new name.

Add it to your project with `stet add PATH/TO/THIS/FOLDER names/cooling`.

```stet
import names/cooling { Name, Registry }

fn main() {
  var usernames = Registry.new()
  now = Clock.now()

  usernames.claim("user-1", Name.typed("ann"), now)
  _ = usernames.rename("user-1", Name.typed("ann"), Name.typed("dr_ann"), now)

  // A message arrives for the old name.
  match usernames.look_up(Name.typed("Ann"), now + 1h) {
    :held(holding) => Console.print("deliver to {holding.owner}")
    :resting(resting) if resting.forwards_to is some(name) => Console.print("forward to {name}")
    :resting(_) | :free => Console.print("no such user")
  }

  usernames.claim("user-2", Name.typed("ann"), now + 2h) catch refusal {
    Console.print("{refusal}")
  }
}
```
That prints `forward to dr_ann`, and then `that name is resting until` and a time two weeks away. demo/main.stet is a longer story.

## Calls
An owner is any text that doesn't change, such as an account's id, and may hold any number of names. Make all of a registry's names with `Name.typed`, which ignores case, or all with `Name.exact`. Which names are allowed is up to you, and that includes empty ones and look-alike letters.

| Call | What it does |
|-|-|
| `claim(owner, name, now)` | Takes a name that's free, or reclaims one of the owner's that's resting. |
| `release(owner, name, now)` | Starts a name's rest, and returns when that's due to end. |
| `rename(owner, from, to, now)` | Does both or neither, and has `from` forward to `to` while it rests. |
| `look_up(name, now)` | Returns a name's status, and may extend its rest. Call it for real traffic. |
| `status(name, now)` | Returns `:free`, `:held` or `:resting`. Neither this nor the queries below extend a rest. |
| `holder(name)` | Says who holds a name. |
| `forwards_to(name, now)` | Says where a resting name forwards. |
| `free_at(name, now)` | Says when anyone may take a name, or returns none while it's held. |
| `resting_names(owner, now)` | Lists the names that are resting for an owner. |
| `claim_refusal(owner, name, now)` | Says why a claim would be refused, without making it. |
| `sweep(now)` | Frees the memory of rests that have ended. Names come free without it. |

The first three can fail with a `Refusal`, which is `:taken`, `:already_yours`, `:not_yours`, `:resting_until(time)` or, at the cap, `:no_room_until(time)`.

A registry is a plain value. Save it with `bytes.encode(registry)`, and read it with `bytes.try_decode<Registry>(saved)`. It trusts the times that it's given, so take them from your own clock and never from a client.

Most calls take constant time. `rename`, `resting_names` and a `release` at the cap visit the owner's resting names, and `sweep` visits every name. With a million names, a claim, a rename or a lookup took under a microsecond (test/scale.stet).

## Policy
Pass one when you make the registry, as in `Registry.new(Policy { max_resting: 2 })`. It's saved with the registry, and can't be changed later.

| Field | Default | Meaning |
|-|-|-|
| `shortest_rest` | 7 days | Every released name rests for this long, |
| `earned_percent` | 10 | plus this share of the time that it was held, |
| `longest_earned_rest` | 90 days | up to this. |
| `quiet_period` | 14 days | A lookup keeps a resting name resting for this long afterward, |
| `longest_rest` | 180 days | but never beyond this long after its release. |
| `max_resting` | 5 | How many names one owner may have resting. |

So a name that was held for 100 days rests for 17, or for 24 if it's looked up 10 days into its rest. The shortest rest has to be positive, the three rests have to be in order, the quiet period can't be negative, and the cap has to be at least 1.

## What's proved
- A claim succeeds exactly when the name is free or resting for that owner. A name has one owner at most, since the registry has one entry for it.
- Nothing that other people do takes your name from you, shortens its rest or changes where it forwards. You can always reclaim a name within the shortest rest (proved.stet). That assumes that nobody passes a time from the future.
- A name rests for at least what its latest hold earned, and a longer hold never earns less.
- A lookup extends a rest as the policy says. However many there are, the name is free after the longest rest.
- After a rename, the old name forwards to the new one, and so does each name that forwarded to it. A name only ever forwards to one that its last owner holds, so forwarding can't loop.
- No owner has more resting names than the cap. A release or a rename is refused for want of room exactly when it would exceed that.
- A refused call changes nothing, and a sweep changes no name's status from then on.
- No call to a registry panics.

These are only tested: a rest's exact length at release, including what a reclaimed name carries over; which refusal is given, and the time in it; when forwarding resumes; how typed names are compared; and saving. Most of that is by comparing the registry with a model that replays a log (tests/model.tests). A Policy is checked when it's made, and an invalid one panics. Saved bytes are checked as they're read.
