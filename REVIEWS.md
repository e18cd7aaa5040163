# Reviews

## 2027-01-09, at aea911e (after merging accounts was added)
**No bug found.**

### What was tried
All of it ran from a separate program that added the package, as a user would.
- 10,000 random histories (1.2 million calls) against a new model in Python, comparing every answer, status and list. They had three owners, merges, closings, sweeps, restarts, caps from 1 to the largest Int, wrong dates and both ends of time. A history stopped at a tie over which ended rest to drop, since either is allowed.
- 3,000 registries saved by each of five earlier versions. All opened with the same statuses, and saved to the same bytes. A caller that had run `stet accept` before there was a `held_names` upgraded as README.md says, and read its old file. That took two tries, since the first `stet accept` is refused and suggests two more `:same` words than `stet check` did.
- Every truncation and one-byte change of a small saved registry. No truncation opened, and nothing panicked.
- A million one-name merges, two accounts with 500,000 tied rests each, an account that had shrunk from a million names, and test/scale.stet. Times grew about in line with size, except in 6 below.
- README.md's three examples, `Name.typed` on every character and on 800,000 accents, empty and NUL names and ids, a 20 MB name, and an endless longest rest.

### For the owner to decide
README.md or NOTES.md allows each of these, but each could hurt a user. Dates are days, and the policy is the default unless a cap is given.

1. **Strangers can hold off a merge for 180 days.** Two accounts each claim and release three names on day 0. A merge on day 1 gets `:no_room_until(day 7)`. If anyone looks those names up every 13 days from day 6, it's still refused on day 179. The owner can reclaim names to get round it. The ticket doesn't say that a merge can be refused, and this is the open question in NOTES.md. Lookups can hold off an owner's renames and releases in the same way.
2. **After a merge, a release that's dated too late can free the other account's name.** With a cap of 2, "ann-2" claims "oak" on day 0 and releases it on day 100, so it rests until day 117. "ann" claims "ash" and "fir" on day 0, and releases "ash" on day 101. They merge on day 102, and "ann" releases "fir" with the date 1000. Bob's claim of "oak" on day 103 succeeds. Without the merge it gets `:resting_until(day 117)`. So with that wrong date, a stranger does get a name sooner because of a merge (rule 13).
3. **One wrong date can skip a rest, with no warning.** Ann claims "oak" on day 0. If her release or closing on day 1000 is dated day 10, Bob can take it at once. If she releases it on day 100, a sweep dated day 1000 lets Bob take it on day 101.
4. **One date far in the future can lock a name for good.** Ann's "oak" rests until day 117. Bob's claim dated day 1,000,000 takes it from her, and he can neither release it nor close his account until day 999,827. A closing dated day 1,000,000 retires a name held since day 0 until day 1,000,090. No call undoes either.
5. **A merge that's dated too late can cost the owner a resting name.** With a cap of 1, "ann-2" has "oak" resting until day 117 and forwarding to "elm", and "ann" has "ash" resting until day 118. A merge dated day 102 is refused, but one dated day 1000 succeeds. On day 103 "oak" is retired, so it doesn't forward and "ann" can't reclaim it. Bob can have it on day 117.
6. **With a very large cap, one owner's renames take quadratic time.** With a cap of a million, an owner who renames 10,000 different names once each takes 0.9 s, 20,000 take 4 s, and 40,000 take 20 s. A sweep doesn't help while those names rest. Merging 20,000 accounts with one rest each into one account takes 11 s.
7. **An old name can forward nowhere although the merged account's renames lead on from it.** "ann-2" claims "oak" on day 0, and on day 500 renames it to "elm" and releases "elm". "ann" claims "elm" on day 510, and renames it to "fir" on day 515. After a merge on day 520, "elm" forwards to "fir", but "oak" forwards nowhere.
8. **Damaged bytes often open.** About a quarter of the one-byte changes to a 148-byte registry opened without complaint. Callers need a checksum of their own.
