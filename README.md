# cooling
A registry of owned names, such as usernames, channels or short links. A name that's released rests before anyone else can have it, so that a new owner doesn't receive what was meant for the old one. Meanwhile its last owner can take it back, and after a rename it forwards to their new name.

Add it to your project with `stet add PATH/TO/THIS/FOLDER names/cooling`.

```stet
import names/cooling { Name, Registry }

fn main() {
  var usernames = Registry.new()
  now = Clock.now()

  usernames.claim("user-1", Name.typed("ann"), now)
  _ = usernames.rename("user-1", Name.typed("ann"), Name.typed("dr_ann"), now)

  // A message arrives for the old name.
  match usernames.look_up(Name.typed("Ann"), now + 1h) {
    :held(holding) => Console.print("deliver to {holding.owner}")
    :resting(resting) if resting.forwards_to is some(name) => Console.print("forward to {name}")
    :resting(_) | :retired(_) | :free => Console.print("no such user")
  }

  usernames.claim("user-2", Name.typed("ann"), now + 2h) catch refusal {
    Console.print("{refusal}")
  }
}
```
That prints `forward to dr_ann`, and then `that name is resting until` and a time two weeks away. demo/main.stet is a longer story.

## Calls
An owner is any text that doesn't change, such as an account's id, and may hold any number of names. Make all of a registry's names with `Name.typed`, which ignores case, or all with `Name.exact`. Which names are allowed is up to you, and that includes empty ones, invisible characters and look-alike letters. Case follows Unicode's default rules, which don't pair the Turkish ı with I, or i with İ.

| Call | What it does |
|-|-|
| `claim(owner, name, now)` | Takes a name that's free, or reclaims one of the owner's that's resting. |
| `release(owner, name, now)` | Starts a name's rest, and returns when that's due to end. |
| `rename(owner, from, to, now)` | Does both or neither, and has `from` forward to `to` while it rests. |
| `close_account(owner, now)` | Retires all of an owner's names, and returns when each is due to come free (see Closing an account). |
| `merge_account(duplicate, into, now)` | Moves all of one owner's names to another (see Merging two accounts). |
| `look_up(name, now)` | Returns a name's status, and may extend its rest. Call it for real traffic. |
| `status(name, now)` | Returns `:free`, `:held`, `:resting` or `:retired`. Neither this nor the queries below extend a rest. |
| `holder(name)` | Says who holds a name. |
| `forwards_to(name, now)` | Says where a resting name forwards. |
| `free_at(name, now)` | Says when anyone may take a name, or returns none while it's held. |
| `held_names(owner)` | Lists the names that an owner holds. |
| `resting_names(owner, now)` | Lists the names that are resting for an owner. |
| `claim_refusal(owner, name, now)` | Says why a claim would be refused, without making it. |
| `sweep(now)` | Forgets the rests that have ended, so that their memory can be reused. Names come free without it, but each stays in memory until it's swept or taken. |

The first five can fail with a `Refusal`, which is `:taken`, `:already_yours`, `:not_yours`, `:resting_until(time)`, `:too_early_until(time)` (see Wrong dates) or, at the cap, `:no_room_until(time)`.

A registry is a plain value. Save it with `bytes.encode(registry)`, and read it with `bytes.try_decode<Registry>(saved)`. What earlier versions saved still opens, but those with no `close_account` can't read a registry that has a retired name, which a release or a rename at the cap also leaves.

If your program ran `stet accept` with an earlier version, `stet check` may stop until you confirm that `Registry` is now read as `Saved`, or a hold's `Rest` as `Interrupted`. Run `stet accept` with each `:same` and `=` that its errors suggest, all in one command, and never with `:lost`. A server that keeps a registry in Stet's store can't then go back to its earlier release.

A held name keeps no trace of where it once forwarded. Earlier versions saved that, and it's dropped as their bytes are read, so read and save an older registry to erase it. A rest does keep the name that it leads to, so an old name leaves the bytes once its own rest has been swept, and no other rest leads to it. Copies that you saved before, such as backups and a store's log, are yours to erase.

Most calls take constant time. `rename`, `resting_names` and a `release` at the cap visit the owner's rests, `held_names` visits the names that they hold, `close_account` visits both, and `sweep` visits every name. `merge_account` visits the duplicate's names, and sorts the two accounts' rests. An owner's rests include those that have ended and haven't been swept, up to `max_resting` in all, so sweep regularly if that's in the thousands. With a million names in memory, a claim, a rename, a lookup, or closing or merging a one-name account took about a microsecond or less. Closing or merging an account of 500,000 names took about a quarter of a second, and merging two with 250,000 rests each took about a third (test/scale.stet). None of those times includes saving.

## The cost of saving
**Each save writes the whole registry,** however little has changed. So if you save after every call, as a server does when a registry is a field of its stored state, each call takes time in proportion to all of the names.

| Names | Saved size | `bytes.encode` | `bytes.try_decode` | One claim in a server's store | One `look_up` there |
|-|-|-|-|-|-|
| 10,000 | 0.4 MB | 0.1 ms | 2 ms | 10 to 15 ms | 1 ms |
| 100,000 | 4 MB | 2 ms | 35 ms | 100 to 200 ms | 17 ms |
| 1,000,000 | 45 MB | 40 ms | 700 ms | Not measured | Not measured |

test/scale.stet times the encoding and decoding, which leave out the disk. The last two columns are whole requests to a server on Stet's store, and those lookups changed nothing. Beyond about 200,000 names, changes there began to exceed a request's default limits on CPU time and memory, and were refused. For a registry that large, keep it in memory, save a log of your calls with their dates, and save the whole of it only now and then.

## Closing an account
`close_account` gives up all of an owner's names at once, whatever the cap.

```stet
import names/cooling { Name, Registry }

fn main() {
  var usernames = Registry.new()
  now = Clock.now()
  usernames.claim("user-1", Name.typed("ann"), now)
  _ = usernames.rename("user-1", Name.typed("ann"), Name.typed("dr_ann"), now)

  for name, until in usernames.close_account("user-1", now + 240h) {
    Console.print("{name} is retired until {until}")
  }
}
```
That prints `dr_ann is retired until` and a time 18 days away. It leaves out "ann", whose rest is over by the closing's date.

**A closing is final.** Nobody can take a retired name before its end, not even the id that was closed. So a service that lets users change their minds has to wait, and close the account only once they no longer can.

- A name that was held is retired for the rest that a release would be due. One that was resting keeps its end.
- A retired name's status gives its end and no owner, and it never forwards. Claiming it or renaming to it is refused with `:resting_until(time)`.
- Lookups extend it like any rest. The longest rest counts from the closing if it was held, and from its own release if it was resting.
- The id is then like one that was never seen, and bytes that you save afterward don't have it as an owner. They do have the retired names until a sweep, so that doesn't erase an id that's also a name.

## Merging two accounts
`merge_account` moves all of a duplicate account's names to another account, which needn't have any yet. **Check first that one person owns both,** since the registry takes your word for it.

```stet
import names/cooling { Name, Registry }

fn main() {
  var usernames = Registry.new()
  now = Clock.now()
  usernames.claim("user-1", Name.typed("ann"), now)
  usernames.claim("user-2", Name.typed("annie"), now)
  _ = usernames.rename("user-2", Name.typed("annie"), Name.typed("dr_ann"), now)

  usernames.merge_account("user-2", "user-1", now + 1h) catch refusal {
    Console.print("not merged: {refusal}")
    return
  }

  for name in usernames.held_names("user-1") { Console.print("user-1 holds {name}") }
  if usernames.forwards_to(Name.typed("annie"), now + 1h) is some(name) {
    Console.print("annie forwards to {name}")
  }
}
```
That prints that user-1 holds ann and dr_ann, and then `annie forwards to dr_ann`.

- No name is given up or starts a rest, so a merge is never too early. A held name keeps the date that it's been held since, and is due the same rest.
- A resting name now rests for the other account, which may reclaim it. It keeps its end, its time held and the limit on how far lookups can extend it. A rest that's over stays over.
- An old name of either account forwards whenever the merged account holds the name that it led to, and follows later renames.
- The duplicate's id is then like one that was never seen, and bytes that you save afterward don't have it as an owner.
- Nothing changes if the duplicate has nothing, or if the two ids are the same.

**The cap still applies.** If more names are resting for the two accounts than `max_resting`, the merge is refused whole with `:no_room_until(time)`, where `time` is when enough of those rests are due to have ended. The owner can wait, or make room at once by reclaiming some of those names.

## Wrong dates
A registry has no clock, so take the times that you give it from your own, and never from a client.

A release or a rename is refused with `:too_early_until(time)` for either of two reasons, and `time` is the first date that isn't too early for either.
- It's dated before the hold began. A name that's claimed or reclaimed on day 1000 can be given up from that very moment, and no sooner.
- The rest that the name is due would end more than the longest rest after the call's date. That only happens when the call is dated before an earlier release of the name. With the default policy, one that was reclaimed from a rest until day 1090 can't be given up before day 910.

If the request is an old one, drop it. Otherwise wait for that time, or mend your clock. Don't pass `time` as the date: it may be in the future, and it would let an old request through.

A closing is refused whole if it's too early for any name that the owner holds, and `time` is then the first date that isn't too early for any of them. No call that gives up a name is exempt from this rule.

- An owner whose claim is dated far in the future keeps the name until that date. One who reclaims a name whose release was dated far in the future keeps it until that date is near. Until then, their account can't be closed.
- An early date that this rule doesn't catch still starts a rest early, so the name may be free at once. If Ann claims a name on day 0, and her release on day 1000 is dated day 10, its rest ends on day 18.
- A claim or a rename that's dated too late can take a name whose rest isn't over. A sweep that's dated too late can end any rest early.
- A release or a rename that's dated too late frees none of the owner's other names early. But at the cap, it retires the rest that was first due to end, where the right date might have been refused. That name keeps its end, but can't be reclaimed and doesn't forward.
- A closing that's dated too late cuts no rest short, but the names that were held stay retired until after that date, and that can't be undone.
- A merge that's dated too late frees no name early either. But if the two accounts' rests don't all fit under the cap, it retires the first that were due to end, where the right date might have been refused. Those names keep their ends, but can't be reclaimed and don't forward.

## Repeated requests
Date a request once, when it's made, and keep that date if it's delivered again. These repeats are then refused as too early:
- A release or a rename, if the owner has since taken its old name again with a later date.
- A closing, if the id holds any name that it took with a later date.

**Dates can't reveal every repeat, so you have to drop the others,** such as by remembering the ids of the requests that you've carried out. Each of these can go through:
- A release, a rename or a closing whose date is the very moment at which the name was taken again.
- A claim of a name that has since been given up. It takes the name back with its old date, so a repeat of the release can then go through too.
- A closing, if the names that the id has taken since are only resting. It retires them.
- A merge. It moves any names that the duplicate's id has taken since.
- A request that was refused the first time, if the reason has gone.
- A request that gets a new date with each delivery.

## Policy
Pass one when you make the registry, as in `Registry.new(Policy { max_resting: 2 })`. It's saved with the registry, and can't be changed later.

| Field | Default | Meaning |
|-|-|-|
| `shortest_rest` | 7 days | Every released name rests for this long, |
| `earned_percent` | 10 | plus this share of the time that it was held, |
| `longest_earned_rest` | 90 days | up to this. |
| `quiet_period` | 14 days | A lookup keeps a resting name resting for this long afterward, |
| `longest_rest` | 180 days | but never beyond this long after its release. |
| `max_resting` | 5 | How many names one owner may have resting. |

So a name that was held for 100 days rests for 17, or for 24 if it's looked up 10 days into its rest. The shortest rest has to be positive, the three rests have to be in order, the share has to be from 0 to 2^56, the quiet period can't be negative, and the cap has to be at least 1.

`Policy { … }` panics if it's invalid, so make one that comes from a setting with `Policy.checked`. That has the same settings and defaults, and fails with an `InvalidPolicy` that you can show.

```stet
import names/cooling { Policy, Registry }

fn main() {
  days = 60
  policy = Policy.checked(longest_rest: 24h * days) catch invalid {
    Console.print("{invalid}")
    return
  }

  _ = Registry.new(policy)
}
```
That prints `the longest earned rest (longest_earned_rest) can't exceed the longest rest (longest_rest)`.

## What's proved
These hold for every policy, and for times in any order. The claims are on each call in cooling.stet and policy.stet, and those about several calls are in proved.stet. They're written in terms of `status` and the definitions in registry/definitions.stet, so read those as part of them.

**The proofs take the owners and dates that you pass as true.** A release that's dated too early starts its rest too early (see Wrong dates). A call that's dated after a rest's end treats that rest as over, even if the date is wrong. With such a date, these calls can end or retire a rest, so they're exceptions to the rules below:
- A sweep forgets it, and anyone who claims that name, or renames to it, gets the name.
- Its owner's release, rename or merge may retire it, to make room under the cap. The name keeps its end, but can't be reclaimed and doesn't forward.

The rules are:
- **Owners.** A claim succeeds exactly when the name is free or resting for that owner. A name has one owner at most, since the registry has one entry for it.
- **Other people.** Nothing that they do takes a name that you hold, even with a wrong date. Nor does it shorten your name's rest or change where it forwards, so you can reclaim it at any time in the shortest rest. A merge of your account, or into it, counts as your own call.
- **A rest's length.** A name that was free when you took it rests for exactly what your hold earned under the policy, and a longer hold never earns less. The rest runs from the release. A reclaimed name adds up your holds, and its rest ends no earlier than the one that you interrupted. No rest ends later than the longest rest after its release's date.
- **Changing hands.** When you release or rename a name, strangers can't claim it until the shortest rest after that call's date, which is never before your claim's. If you had reclaimed it, they also wait for the end of the rest that you interrupted.
- **Dates that are too early.** Your release or rename of a name that you hold is refused as too early exactly when it's dated before your hold began, or the rest would end more than the longest rest after its date. That never happens when the calls that took and gave up the name have their dates in order.
- **Stale requests.** No call that's dated before you took a name ends your hold, whoever makes it. A merge of your account moves the name to your other one, whatever its date.
- **Listing.** An owner's lists have exactly the names that they hold, or that are resting for them, each once.
- **Closing.** A closing is refused exactly when it's too early for a name that you hold, which it never is when dates are in order. Otherwise it retires each name that you hold for the rest that a release would be due, and each of your resting names until the end that it had. It returns just those that aren't free by its date, with their ends. You then hold nothing, the registry no longer has your id as an owner, and nobody else's names have changed.
- **Merging.** A merge is refused exactly when two different accounts have more names resting between them than the cap. Otherwise the merged account gets every name that either holds or has resting, with the same dates, time held and rest due. The registry no longer has the duplicate's id as an owner. If the duplicate is the same account, or an id that the registry doesn't have, nothing changes.
- **Merging and other people.** Whatever its date, the merge itself makes no name come free sooner or later, changes no answer to a stranger's claim, and changes nobody else's names.
- **Retired names.** Only a closing retires a name, or a release, a rename or a merge that has no room under the cap. Those three retire only the owner's rests that are over by their date, the earliest first, and each keeps its end and its limit on lookups. A release or a rename retires one at most, and a merge as few as the cap allows. A retired name has no holder, never forwards and is in nobody's list. Nobody gets it before its end, not even the closed id.
- **Lookups.** A lookup extends a rest as the policy says, and changes nothing else. However many there are, the name is free once the longest rest has passed since its release, or since the closing if it was held until then.
- **Forwarding.** While your old name rests for you, it forwards to the name that you renamed it to, and follows your later renames of that one. It forwards nowhere while you don't hold that name, and resumes when you get it back. No other call moves it. After a merge, the same goes for the old names of both accounts, and the names that the merged account holds. A name only ever forwards to one that's held, and by the same owner, so forwarding can't loop.
- **The cap.** No owner has more resting names than the cap. A release or a rename with no other fault is refused for want of room exactly when it would exceed that.
- **Other names.** A claim, a release or a rename leaves the names that it wasn't given alone, apart from that forwarding, and from retiring one of the caller's ended rests to make room. So whatever its date, giving up one name never lets a stranger have another sooner. No call but a sweep makes a resting or retired name free any sooner.
- **Refusals.** A refused call changes nothing, and gives the refusal that fits. The time in one is exactly when the name comes free, the owner has room or the date is no longer too early, if nothing else happens.
- A sweep forgets just the rests that have ended by its time, and changes no name's status from then on.
- **Settings.** `Policy.checked` refuses exactly the invalid settings, with a condition that they break, and otherwise returns a policy with just those settings.
- No call changes a registry's policy, and none panics.

## What's only tested or checked
- **Tested:** how typed names are compared, the count that `sweep` returns, that a rename back to a name whose rest is over retires nothing, the text of a refusal or of an `InvalidPolicy`, and the policy's defaults. So is saving: that a registry reads back the same, that bytes from earlier versions still do, that the bytes don't contain a closed or merged id, or where a held name once forwarded, and that bytes which break the cap or the longest rest are refused.
- **Tested against a model** that replays a log (tests/model.tests): what the calls return, every name's status and owner's lists after each one, and which names are in the saved bytes. Its histories have generated policies, closings, merges, times that go back or are far off, and restarts from saved bytes.
- **Checked at run time:** a Policy that's written as `Policy { … }` is checked when it's made, and an invalid one panics. Saved bytes are checked as they're read, against the cap, the longest rest, the list of each owner's rests and the owner of a rest that was reclaimed. That isn't a checksum, so damage that leaves a valid registry isn't noticed.
