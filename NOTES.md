# Notes

## Open questions about the spec
- **Should there be a way to undo a release that's dated far in the future?** Claim x on day 0 and release it on "day 1,000,000", and it rests until day 1,000,090. By rule 8, its owner can reclaim it, but then can't give it up until day 999,910, as if the claim had that date. So nobody else can have it. Undoing that would need a call that's exempt from rule 8, such as one for an administrator.

## Rules that must always hold
1. A name has at most one owner, and nobody but that owner can make them lose it.
2. While a name rests, only its last owner can take it. Once the rest is over, anyone can.
3. A name that I held for longer never earns a shorter rest, and nothing that others do cuts its rest short.
4. No rest ends later than the longest rest after its release's date, however often the name is looked up.
5. My old name forwards to the name that I have now, through all my later renames. It never leads to someone else's name, or round in a loop.
6. No owner has more resting names than the cap.
7. A request that's refused changes nothing.
8. When I give up a name, whatever the date on that call, it starts a rest that lasts until at least the shortest rest after I took it, and no less than the rest that I reclaimed it from.
9. A call whose dates are in order is never too early.

## Other rules
- The lengths of rests and the cap are in a Policy, whose defaults are in README.md.
- A lookup keeps a name resting for the quiet period after it, up to the longest rest. So a burst of lookups counts as one, and one early in a long rest changes nothing.
- A name is free from the very moment that its rest ends, and stops forwarding then. A lookup after that doesn't revive it.
- A release beyond the cap is refused, as a rename is. So an owner who leaves with many names releases them a few at a time, and holds the others until then.
- A rest that lookups have extended counts toward the cap. So anyone who keeps looking up an owner's old names can keep them at the cap for the longest rest.
- Renaming back to one of your resting names is allowed at the cap, since it only swaps one rest for another.
- Claiming a name that you hold is refused, and so is renaming to one, even the same one in another case.
- If a release or a rename has several faults, the refusal is about the old name first (`:not_yours`, and then `:too_early_until`), then the new one, and then the cap.
- A reclaimed name keeps the time that it was held before, and its next rest ends no earlier than the one that was interrupted. A name that came free starts afresh, even for its last owner.
- Time held belongs to a name, so a rename doesn't carry it to the new one.
- If you release the name that an old one forwards to, the old one keeps resting but forwards nowhere. It forwards again if you get that name back.
- Times needn't arrive in order, and the registry keeps no clock, so one wrong time doesn't affect later calls about other owners' names, except as the rule on dates that are too late says.
- If a release or a rename is dated before the name's claim, that hold counts as no time, and the rest runs from the claim.
- A release or a rename is too early, and is refused, if the rest that it's due would end more than the longest rest after its date. Exactly the longest rest is allowed. The refusal gives the first date that isn't too early, at which the call may still be refused for another reason.
- A lookup counts if it arrives after the release, even when it's dated before it. A reclaimed name's holds each count in full, even when their dates overlap. Both can only lengthen a rest.
- Each call judges a rest by its own time, so one that's dated too late can end a rest for good. A claim or a rename ends the rest of the name that it takes, and a sweep ends all that it finds over. A release or a rename that needs room under the cap ends one of the owner's own, the first that was due to end, or any one of those in a tie.
- When a release at the cap is dated too late, the cap (rule 6) wins over the rest (rule 2). With a cap of 1, release x on day 1 and y on "day 1000", and someone else can claim x on day 2.
- The registry keeps no history. A query about an earlier time sees today's holders, and not the rests that have been forgotten.
- Time ends about 18,000 years after 1970, and so does any rest that would run past that.
- Look-alike names are the caller's to rule out. To `Name.typed`, "ann" with a zero-width space or in full-width letters is another name, and Turkish "IŞIK" and "ışık" are two names.
- A checksum is for whatever stores the saved bytes. A damaged byte can leave a valid registry in which a name is free or has another owner.
