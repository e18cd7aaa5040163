# Notes

## Rules that must always hold
1. A name has at most one owner. Nobody but that owner can make them lose it, and no request that's dated before they took it can.
2. While a name rests, only its last owner can take it, and nobody can if it's retired. Once the rest is over, anyone can.
3. When I give up a name or close my account, whatever the date on that call, the name gets the rest that it's due, or keeps the one that it had. A new rest lasts until at least the shortest rest after I took the name, and no less than the rest that I reclaimed it from. A longer hold never earns a shorter rest.
4. Nothing that others do cuts my name's rest short. Nor does my giving up another name, or merging my accounts, whatever the date on that call.
5. No rest, retired or not, ends later than the longest rest after the release or the closing that began it, however often the name is looked up.
6. My old name forwards to the name that I have now, through all my later renames, until it's retired. It never leads to someone else's name, or round in a loop.
7. No owner has more resting names than the cap, even after a merge. Retired names count toward nobody's.
8. A call happens whole or not at all, so one that's refused changes nothing.
9. A call whose dates are in order is never too early.
10. After a closing I hold nothing, and after a merge I hold every name that either account held. Neither changes anyone else's names.
11. A retired name never shows who had it, and a held name reveals nothing of where it once forwarded, even in the saved bytes.

## Other rules
- A name is free from the very moment that its rest ends, and stops forwarding then. A lookup after that doesn't revive it.
- A name that came free starts afresh, even for its last owner. Time held belongs to a name, so a rename doesn't carry it to the new one.
- A lookup counts if it arrives after the release, even when it's dated before it. A reclaimed name's holds each count in full, even when their dates overlap.
- Renaming to a name that you hold is refused as `:already_yours`, even if it's the old name in another case.
- If a release or a rename has several faults, the refusal is about the old name first (`:not_yours`, and then `:too_early_until`), then the new one, and then the cap. So a call that's made at the time in a refusal may be refused for another reason.
- A retired name's status gives just its end, and a claim of it or a rename to it is refused as `:resting_until`. It keeps neither where it led nor how long it was held.
- A rest that lookups have extended counts toward the cap. So anyone who keeps looking up an owner's old names can hold off their releases, renames and merges for the longest rest.
- Renaming back to one of your resting names is allowed at the cap, since it only swaps one rest for another.
- If rests that end together could give way under the cap, any of them may.
- A closing retires even a rest that's over by its date, and a merge moves one, so a date that's too late cuts no rest short.
- After a merge, an old name doesn't follow a rename that the other account made before the merge.
- The registry keeps no history. A query about an earlier time sees today's holders, and not the rests that have been forgotten.
- Time ends about 18,000 years after 1970, and so does any rest that would run past that.
- If a policy's settings break several conditions, `Policy.checked` reports just one.
