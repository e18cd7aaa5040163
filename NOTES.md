# Notes

## Rules that must always hold
1. A name has at most one owner, and nobody but that owner can make them lose it.
2. While a name rests, only its last owner can take it, and nobody can if it's retired. Once the rest is over, anyone can.
3. A name that I held for longer never earns a shorter rest, and nothing that others do cuts its rest short.
4. No rest ends later than the longest rest after its release's date, however often the name is looked up. For a name that was held when its account was closed, that's the closing's date.
5. My old name forwards to the name that I have now, through all my later renames, until I close my account. It never leads to someone else's name, or round in a loop.
6. No owner has more resting names than the cap, even after a merge. Retired names count toward nobody's.
7. A request that's refused changes nothing.
8. When I give up a name, whatever the date on that call, it starts a rest that lasts until at least the shortest rest after I took it, and no less than the rest that I reclaimed it from.
9. A call whose dates are in order is never too early.
10. Once my account is closed, I hold nothing, and nobody gets any name of mine before the rest that it had, or was due, has ended.
11. A retired name never forwards or shows who had it, and is free by the longest rest, however often it's looked up.
12. A closing or a merge happens whole or not at all, and changes nobody else's names.
13. After a merge I still hold every name that either account held, and no stranger gets a name of mine any sooner because of it.
14. No request that's dated before I took a name makes me lose it.
15. Whatever its date, my giving up one name never lets a stranger have another of my names sooner.
16. A name that I hold reveals nothing of where it once forwarded, even in the saved bytes.

## Other rules
- The lengths of rests and the cap are in a Policy, whose defaults are in README.md.
- If a policy's settings break several conditions, `Policy.checked` reports just one. It refuses a share above 2^56, since a Policy can't hold one.
- A lookup keeps a name resting for the quiet period after it, up to the longest rest. So a burst of lookups counts as one, and one early in a long rest changes nothing.
- A name is free from the very moment that its rest ends, and stops forwarding then. A lookup after that doesn't revive it.
- A release beyond the cap is refused, as a rename is. The cap never refuses a closing, so that's how an owner leaves with many names.
- A rest that lookups have extended counts toward the cap. So anyone who keeps looking up an owner's old names can keep them at the cap for the longest rest.
- Renaming back to one of your resting names is allowed at the cap, since it only swaps one rest for another.
- Claiming a name that you hold is refused, and so is renaming to one, even the same one in another case.
- If a release or a rename has several faults, the refusal is about the old name first (`:not_yours`, and then `:too_early_until`), then the new one, and then the cap.
- A reclaimed name keeps the time that it was held before, and its next rest ends no earlier than the one that was interrupted. A name that came free starts afresh, even for its last owner.
- A rest keeps the name that it leads to until it's reclaimed, retired or forgotten, even if that name has been swept. An older registry's held names lose theirs as it's read.
- Time held belongs to a name, so a rename doesn't carry it to the new one.
- If you release the name that an old one forwards to, the old one keeps resting but forwards nowhere. It forwards again if you get that name back.
- Times needn't arrive in order, and the registry keeps no clock, so one wrong time doesn't affect later calls about other owners' names, except as the rule on dates that are too late says.
- A release or a rename is too early, and is refused, if it's dated before the hold began, or if the rest that it's due would end more than the longest rest after its date. The very moment of the claim is allowed, and so is exactly the longest rest. The refusal gives the first date that isn't too early for either reason, at which the call may still be refused for another reason.
- No call that gives up a name is exempt from the rule on early dates. A release that's dated far in the future can't be undone, and an account can't be closed before the date of any claim that it still holds.
- A closing is refused as too early if a release of any name that the owner holds would be, with the first date that isn't too early for any of them. Their resting names never make it too early.
- A closing is the owner's own act, and is final. It retires each name that they hold until the end of the rest that a release would be due, and each of their rests with the end that it has.
- A closing retires even a rest that's over by its date, though it doesn't return that name. So one that's dated too late cuts no rest short, but the names that were held stay retired until after that date.
- After a closing, the id is like one that was never seen, and isn't saved as an owner. A retired name keeps neither where it led nor how long it was held.
- A merge is the owner's own act, so in the rules above, both accounts' names are theirs. It gives up no name, starts no rest and is never too early.
- A merge moves each of the duplicate's holds and rests to the other account, with its dates, its time held and where it led. The duplicate's id is then like one that was never seen, and isn't saved as an owner.
- A merge is refused only if more names are resting for the two accounts at its date than the cap allows. The refusal gives the first date at which their rests fit, and lookups can put that off for as long as the longest rest. Merging an account into itself, or one that has nothing, changes nothing and is never refused.
- Rests that are over by a merge's date move too, and stay over. If they don't all fit under the cap, it retires as many as it has to, of either account, starting with the first that was due to end. So a merge that's dated too late frees no name early, but the owner can't reclaim those names, and they don't forward.
- After a merge, an old name of either account forwards whenever the merged account holds the name that it led to. It doesn't follow a rename that the other account made before the merge.
- Listing an owner's names and closing their account take time in proportion to that owner's names alone, and a merge to the two accounts' names at most.
- A lookup counts if it arrives after the release, even when it's dated before it. A reclaimed name's holds each count in full, even when their dates overlap. Both can only lengthen a rest.
- Each call judges a rest by its own time, so one that's dated too late can end a rest for good. A claim or a rename ends the rest of the name that it takes, and a sweep ends all that it finds over, whether or not they're retired.
- A release or a rename that needs room under the cap retires one of the owner's rests that's over by its date: the first that was due to end, or any one of those in a tie. It keeps its end and its limit on lookups, until a sweep forgets and counts it. So if that date is too late, the name is no sooner free, but the owner can't reclaim it and it doesn't forward.
- The registry keeps no history. A query about an earlier time sees today's holders, and not the rests that have been forgotten.
- Time ends about 18,000 years after 1970, and so does any rest that would run past that.
- Look-alike names are the caller's to rule out. To `Name.typed`, "ann" with a zero-width space or in full-width letters is another name, and Turkish "IŞIK" and "ışık" are two names.
- A checksum is for whatever stores the saved bytes. A damaged byte can leave a valid registry in which a name is free or has another owner.
