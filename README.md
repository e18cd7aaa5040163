# cooling
This package is a registry of owned names, such as usernames, channels or short links. A name that's released rests before anyone else can have it, so that a new owner doesn't receive what was meant for the old one. Meanwhile its last owner can take it back, and after a rename it forwards to their new name.

## Using it
Add it to your project with `stet add PATH/TO/THIS/FOLDER names/cooling`.

```stet
import names/cooling { Name, Registry }

fn main() {
  var usernames = Registry.new()
  now = Clock.now()

  usernames.claim("user-1", Name.typed("ann"), now)
  _ = usernames.rename("user-1", Name.typed("ann"), Name.typed("dr_ann"), now)

  // A message arrives for the old name.
  match usernames.look_up(Name.typed("Ann"), now + 1h) {
    :held(holding) => Console.print("deliver to {holding.owner}")
    :resting(resting) if resting.forwards_to is some(name) => Console.print("forward to {name}")
    :resting(_) | :retired(_) | :free => Console.print("no such user")
  }

  usernames.claim("user-2", Name.typed("ann"), now + 2h) catch refusal {
    Console.print("{refusal}")
  }
}
```
That prints `forward to dr_ann`, and then `that name is resting until` and a time two weeks away. demo/main.stet tells a longer story.

An owner is any text that doesn't change, such as an account's id, and may hold any number of names. Make all of a registry's names with `Name.typed`, which ignores case, or all with `Name.exact`.

A name is free, held, resting or retired. A retired name is one that rests for nobody, as after its owner's account is closed. A policy sets how long a rest is, and caps how many names one owner may have resting (see Policy).

| Call | What it does |
|-|-|
| `claim(owner, name, now)` | Takes a name that's free, or reclaims one of the owner's that's resting. |
| `release(owner, name, now)` | Starts a name's rest, and returns when that's due to end. |
| `rename(owner, from, to, now)` | Releases `from` and claims `to`, or does neither. |
| `close_account(owner, now)` | Retires all of an owner's names, and returns when each is due to come free. |
| `merge_account(duplicate, into, now)` | Moves all of one owner's names to another, who needn't have any yet. |
| `look_up(name, now)` | Returns a name's status, and may extend its rest. Call it for real traffic. |
| `status(name, now)` | Returns `:free`, `:held`, `:resting` or `:retired`. Neither this nor the queries below extend a rest. |
| `holder(name)` | Says who holds a name. |
| `forwards_to(name, now)` | Says where a resting name forwards. |
| `free_at(name, now)` | Says when anyone may take a name, or returns none while it's held. |
| `held_names(owner)` | Lists the names that an owner holds. |
| `resting_names(owner, now)` | Lists the names that are resting for an owner. |
| `claim_refusal(owner, name, now)` | Says why a claim would be refused, without making it. |
| `sweep(now)` | Forgets the rests that have ended, and counts them. Names come free without it, but stay in memory until they're swept or taken. |

The first five can fail with a `Refusal`, which is `:taken`, `:already_yours`, `:not_yours`, `:resting_until(time)`, `:too_early_until(time)` or, at the cap, `:no_room_until(time)`.

A registry is a plain value. Save it with `bytes.encode(registry)`, and read it with `bytes.try_decode<Registry>(saved)`.

### What's left to you
- **Take dates from your own clock,** and never from a client. The registry has no clock, and can't catch every wrong date (see Wrong dates).
- **Drop requests that you've already carried out** (see Repeated requests).
- **Remember which ids were closed or merged away.** The registry treats such an id as one that it has never seen, so a claim by it, or a merge into it, succeeds.
- **Check that one person owns both accounts** before you merge them.
- **Close an account only once its owner can no longer change their mind,** since a closing is final.
- **Decide which names are allowed.** The registry accepts empty ones, invisible characters and look-alike letters, and doesn't pair the Turkish ı with I, or i with İ.

## What's proved
These rules hold for every policy, and for times in any order. The proofs take the owners and dates that you pass as true. So even with a wrong date, a sweep or a call that takes a name ends a rest that's over by that date, and its owner's calls may retire it under the cap. Those are exceptions to the rules below.

- **Owners.** A name has one owner at most. A claim succeeds exactly when the name is free or resting for that owner. An owner's lists have exactly the names that they hold, or that are resting for them, each once.
- **Other people.** Nothing that they do takes a name that you hold, even with a wrong date. Nor does it shorten your name's rest or change where it forwards, so you can reclaim it at any time in the shortest rest. A merge of your account, or into it, counts as your own call.
- **A rest's length.** A name that was free when you took it rests, from its release, for exactly what your hold earned, and a longer hold never earns less. A reclaimed name adds up your holds, and its rest ends no earlier than the one that you interrupted. Strangers can't claim the name before the end of that one, or until the shortest rest has passed since you gave it up.
- **Lookups.** A lookup extends a rest as the policy says, and changes nothing else. However many there are, the name is free once the longest rest has passed since you gave it up.
- **Forwarding.** While your old name rests for you, it forwards to the name that you renamed it to, and follows your later renames of that one. It forwards nowhere while you don't hold that name, and resumes when you get it back. No other call moves it. It only ever forwards to a name that you hold, so it can't loop.
- **The cap.** No owner has more resting names than the cap. A release, a rename or a merge with no other fault is refused exactly when it would exceed that. Rests that are over by its date give way if there's no room for them. The first to end are retired: one at most by a release or a rename, and as few as the cap allows by a merge.
- **Early dates.** A release or a rename of your name is refused as too early exactly when it's dated before your hold began, or the rest would end more than the longest rest after its date. That never happens when dates are in order. No call that's dated before you took a name makes you lose it.
- **Closing.** A closing is refused exactly when it's too early for a name that you hold. Otherwise it retires each of your held names for the rest that a release would be due, and each of your resting names. It returns just those that aren't free by its date, with their ends. The registry no longer has your id as an owner, and nobody else's names change.
- **Retired names.** Only a closing, or giving way under the cap, retires a name. A rest that's retired keeps its end and its limit on lookups. A retired name has no holder, never forwards and is in nobody's list. Nobody gets it before its end, not even its last owner.
- **Merging.** The merged account gets every name that either account holds or has resting, with the same dates, time held and rest due. An old name of either forwards whenever the merged account holds the name that it led to. The registry no longer has the duplicate's id as an owner. Whatever its date, a merge makes no name come free sooner or later, and changes nobody else's names. Nothing changes if the two ids are the same, or if the registry doesn't have the duplicate's.
- **Other names.** A claim, a release or a rename leaves the names that it wasn't given alone, apart from forwarding and giving way. So whatever its date, giving up one name never lets a stranger have another sooner.
- **Sweeps.** A sweep forgets just the rests that have ended by its time, and changes no name's status from then on. No other call makes a resting or retired name free any sooner.
- **Refusals.** A refused call changes nothing, and gives the refusal that fits. The time in one is exactly when the name comes free, the owner has room or the date is no longer too early, if nothing else happens.
- **Settings.** `Policy.checked` refuses exactly the invalid settings, with a condition that they break, and otherwise returns a policy with just those settings. No call changes a registry's policy, and none panics.

Each call has its claims at the top of its code, and the claims about several calls are in proved.stet. They're written in terms of `status` and registry/definitions.stet, so read those as part of them.

## What's only tested or checked
- **Tests** cover how typed names are compared, the count that `sweep` returns, the text of a refusal or an `InvalidPolicy`, the policy's defaults, and that a rename back to a name whose rest is over retires nothing.
- **Saving is only tested.** That covers reading a registry back, opening bytes from earlier versions, refusing bytes that break the rules, and what's erased from the bytes.
- **A model** that replays a log (tests/model.tests) is compared with the registry on what the calls return, every status and list, and which names are in the saved bytes. Its histories have generated policies, closings, merges, wrong dates and restarts.
- **Saved bytes are checked as they're read,** against the cap, the longest rest and who owns each rest. That isn't a checksum, so damage that leaves a valid registry isn't noticed.

## Policy
Pass a policy when you make the registry, as in `Registry.new(Policy { max_resting: 2 })`. It's saved with the registry.

| Field | Default | Meaning |
|-|-|-|
| `shortest_rest` | 7 days | Every released name rests for at least this long. |
| `earned_percent` | 10 | It also earns this share of the time that it was held. |
| `longest_earned_rest` | 90 days | Holding a name earns no rest longer than this. |
| `quiet_period` | 14 days | A lookup keeps a resting or retired name from being free for this long afterward. |
| `longest_rest` | 180 days | No rest is longer than this, however often the name is looked up. |
| `max_resting` | 5 | One owner may have this many names resting. |

So a name that was held for 100 days rests for 17, or for 24 if it's looked up 10 days into its rest. **Lookups of a name while it's held earn it no longer rest.** If its messages come only once a month, it may change hands before the next one.

The shortest rest has to be positive, the three rests have to be in order, the share has to be from 0 to 2^56, the quiet period can't be negative, and the cap has to be at least 1. `Policy { … }` panics otherwise, so use `Policy.checked` for values that come from a setting. It has the same defaults, and fails with an `InvalidPolicy` that you can show.

```stet
import names/cooling { Policy, Registry }

fn main() {
  days = 60
  policy = Policy.checked(longest_rest: 24h * days) catch invalid {
    Console.print("{invalid}")
    return
  }

  _ = Registry.new(policy)
}
```
That prints `the longest earned rest (longest_earned_rest) can't exceed the longest rest (longest_rest)`.

An owner who gets `:no_room_until(time)` can wait, or make room at once by reclaiming a resting name.

## Wrong dates
If a call is refused with `:too_early_until(time)` and the request is an old one, drop it. Otherwise wait for that time, or mend your clock. Don't pass `time` as the date, since it may be in the future, and it would let an old request through.

Other wrong dates are accepted, and can do harm:
- An early date that isn't refused starts a rest early, so the name may be free at once. If Ann claims a name on day 0, and her release on day 1000 is dated day 10, its rest ends on day 18.
- An owner whose claim is dated far in the future can't give up the name, or close their account, until that date. One who reclaims a name whose release was dated far in the future has to wait until that date is near.
- A release, a rename or a closing that's dated too late keeps the names that were held from everyone else until after that date, and that can't be undone.
- A claim or a rename that's dated too late can take a name whose rest isn't over, and a sweep that's dated too late can end any rest early.
- At the cap, a release, a rename or a merge that's dated too late can retire a rest where the right date would have been refused. The owner then can't reclaim that name, and it doesn't forward.

## Repeated requests
Date a request once, when it's made, and keep that date if it's delivered again. A repeated release, rename or closing is then refused as too early if it would end a hold that has a later date.

Dates can't reveal the other repeats, so catch those yourself, such as by remembering the ids of requests. Each of these can go through:
- A release, a rename or a closing succeeds if its date is the very moment at which the name was taken again.
- A claim takes back a name that has since been given up, with its old date, so a repeat of the release can then go through too.
- A closing retires the names that the id has taken since, if they're only resting.
- A merge is never too early, so it moves any names that the duplicate's id has taken since.
- A request that was refused the first time succeeds if the reason has gone.
- A request that gets a new date with each delivery looks like a new one.

## Erasing ids and names
Bytes that you save after a closing or a merge don't have the old id as an owner. An old name leaves the bytes once its own rest has been swept, and no other rest leads to it. So an id that's also a name stays until then. Copies that you saved before, such as backups and a store's log, are yours to erase.

## Speed
Most calls take constant time. `rename`, `resting_names` and a `release` at the cap visit the owner's rests, `held_names` visits the names that they hold, `close_account` visits both, and `sweep` visits every name. `merge_account` visits the duplicate's names, and sorts the two accounts' rests. An owner's rests include those that have ended and haven't been swept, up to `max_resting` in all, so sweep regularly if that's in the thousands.

With a million names in memory, a claim, a rename, a lookup, or closing or merging a one-name account took about a microsecond or less. Closing or merging an account of 500,000 names took about a quarter of a second, and merging two with 250,000 rests each took about a third (test/scale.stet).

**Each save writes the whole registry,** however little has changed. So if you save after every call, as a server does when a registry is a field of its stored state, each call takes time in proportion to all of the names.

| Names | Saved size | `bytes.encode` | `bytes.try_decode` | One claim in a server's store | One `look_up` there |
|-|-|-|-|-|-|
| 10,000 | 0.4 MB | 0.1 ms | 2 ms | 10 to 15 ms | 1 ms |
| 100,000 | 4 MB | 2 ms | 35 ms | 100 to 200 ms | 17 ms |
| 1,000,000 | 45 MB | 40 ms | 700 ms | Not measured | Not measured |

The times for encoding and decoding leave out the disk. The last two columns are whole requests to a server on Stet's store, and those lookups changed nothing. Beyond about 200,000 names, changes there began to exceed a request's default limits on CPU time and memory, and were refused. For a registry that large, keep it in memory, save a log of your calls with their dates, and save the whole of it only now and then.

## Upgrading
What earlier versions saved still opens. Some of them saved where a held name once forwarded, so read such a registry and save it again to erase that. Versions with no `close_account` can't read a registry that has a retired name.

If your program ran `stet accept` with an earlier version, run it again before your next release. `stet check` may first ask you to confirm that `Registry` is now read as `Saved`, or a hold's `Rest` as `Interrupted`. If so, run `stet accept` with each `:same` and `=` that its errors suggest, all in one command, and never with `:lost`. After those confirmations, a server that keeps a registry in Stet's store can't go back to its earlier release.
