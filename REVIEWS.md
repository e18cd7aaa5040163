# Reviews

## 2027-01-09, at aea911e (after merging accounts was added)
**No bug found.**

### What was tried
All of it ran from a separate program that added the package, as a user would.
- 10,000 random histories (1.2 million calls) against a new model in Python, comparing every answer, status and list. They had three owners, merges, closings, sweeps, restarts, caps from 1 to the largest Int, wrong dates and both ends of time. A history stopped at a tie over which ended rest to drop, since either is allowed.
- 3,000 registries saved by each of five earlier versions. All opened with the same statuses, and saved to the same bytes. A caller that had run `stet accept` before there was a `held_names` upgraded as README.md says, and read its old file. That took two tries, since the first `stet accept` is refused and suggests two more `:same` words than `stet check` did.
- Every truncation and one-byte change of a small saved registry. No truncation opened, and nothing panicked.
- A million one-name merges, two accounts with 500,000 tied rests each, an account that had shrunk from a million names, and test/scale.stet. Times grew about in line with size, except in 6 below.
- README.md's three examples, `Name.typed` on every character and on 800,000 accents, empty and NUL names and ids, a 20 MB name, and an endless longest rest.

### For the owner to decide
README.md or NOTES.md allows each of these, but each could hurt a user. Dates are days, and the policy is the default unless a cap is given.

1. **Strangers can hold off a merge for 180 days.** Two accounts each claim and release three names on day 0. A merge on day 1 gets `:no_room_until(day 7)`. If anyone looks those names up every 13 days from day 6, it's still refused on day 179. The owner can reclaim names to get round it. The ticket doesn't say that a merge can be refused, and this is the open question in NOTES.md. Lookups can hold off an owner's renames and releases in the same way.
2. **After a merge, a release that's dated too late can free the other account's name.** With a cap of 2, "ann-2" claims "oak" on day 0 and releases it on day 100, so it rests until day 117. "ann" claims "ash" and "fir" on day 0, and releases "ash" on day 101. They merge on day 102, and "ann" releases "fir" with the date 1000. Bob's claim of "oak" on day 103 succeeds. Without the merge it gets `:resting_until(day 117)`. So with that wrong date, a stranger does get a name sooner because of a merge (rule 13).
3. **One wrong date can skip a rest, with no warning.** Ann claims "oak" on day 0. If her release or closing on day 1000 is dated day 10, Bob can take it at once. If she releases it on day 100, a sweep dated day 1000 lets Bob take it on day 101.
4. **One date far in the future can lock a name for good.** Ann's "oak" rests until day 117. Bob's claim dated day 1,000,000 takes it from her, and he can neither release it nor close his account until day 999,827. A closing dated day 1,000,000 retires a name held since day 0 until day 1,000,090. No call undoes either.
5. **A merge that's dated too late can cost the owner a resting name.** With a cap of 1, "ann-2" has "oak" resting until day 117 and forwarding to "elm", and "ann" has "ash" resting until day 118. A merge dated day 102 is refused, but one dated day 1000 succeeds. On day 103 "oak" is retired, so it doesn't forward and "ann" can't reclaim it. Bob can have it on day 117.
6. **With a very large cap, one owner's renames take quadratic time.** With a cap of a million, an owner who renames 10,000 different names once each takes 0.9 s, 20,000 take 4 s, and 40,000 take 20 s. A sweep doesn't help while those names rest. Merging 20,000 accounts with one rest each into one account takes 11 s.
7. **An old name can forward nowhere although the merged account's renames lead on from it.** "ann-2" claims "oak" on day 0, and on day 500 renames it to "elm" and releases "elm". "ann" claims "elm" on day 510, and renames it to "fir" on day 515. After a merge on day 520, "elm" forwards to "fir", but "oak" forwards nowhere.
8. **Damaged bytes often open.** About a quarter of the one-byte changes to a 148-byte registry opened without complaint. Callers need a checksum of their own.

## 2027-01-09, at a991a95 (a second look at the same code)
**No bug found.**

### What was tried
These are things that the review above didn't try. All of them ran from separate programs that added the package.
- 20,000 random histories with their dates in order, each compared with a variation of itself, so that no model could share a mistake with the code. Adding sweeps and restarts changed no answer, and nor did making each call twice in a row. The direction and order of merges made no difference to the merged account. Merging and then closing matched closing both, and two accounts that kept to their own names and then merged matched one account that had them all along.
- The saved bytes after each of 120,000 merges and closings in those histories. None had the old id.
- A server that keeps a registry in Stet's store. Each of 100 races between 16 claims had one winner, opposite merges racing with a rename lost no name, and every owner's list was the same after a kill and a restart.
- Native, JavaScript and Wasm builds, on 240,000 calls with microsecond dates, extreme policies, and times around 2^53 and at both ends. Their answers and saved bytes were identical.
- `Name.typed` on 1.1 million sequences of letters, accents, Hangul and spaces. It always agreed with Python's case folding and normalization.
- Names and ids that are shaped to collide in a weak hash, saving and reading one owner's million rests, and ten years of 1,000 accounts a day that rename, merge and close. Nothing was unduly slow, and with weekly sweeps the saved bytes stayed near 2 MB.
- Changing a registry's policy, its entries or a Name from outside, including through `stand_in`, which the compiler refuses. `stet publish` and a caller's `stet prove deps` both pass.

### For the owner to decide
These carry on from the list above. None breaks a rule in README.md or NOTES.md.

9. **In Stet's store, each change saves the whole registry.** With a `Registry` as a field of a server's state, one claim took 18 ms with 10,000 names. With 100,000 it took 230 ms and wrote 4 MB, and a `look_up` of an unknown name took 50 to 170 ms. At about 210,000 names, a claim was refused for exceeding the request's CPU limit. README.md's microsecond is for a registry in memory, and it doesn't say how to keep a large one durable.
10. **A merge into an id that's gone strands the names, with no warning.** "ann", "ann-2" and "ann-3" claim "elm", "oak" and "fir" on day 0. On day 10, "ann-2" is merged into "ann", and then "ann-3" into "ann-2". Both succeed, but "ann-2" now holds "fir". Ann's release of it gets `:not_yours`, and it's still held after she closes her account. A claim that arrives just after its account's closing is stranded in the same way. The caller has to remember which ids are gone.
11. **A request that's delivered again can end a later hold.** Ann claims "oak" on day 0, releases it on day 100 and reclaims it on day 105. If the release then arrives again, still dated day 100, it succeeds, and the name is free on day 122. Likewise, a repeat of a closing dated day 100 retires a name that the id claimed on day 150. The caller has to drop repeats.
12. **Traffic before a release earns no rest.** Ann claims "oak" on day 0, it's looked up on days 30, 60 and 90, and she releases it on day 100. Bob can claim it on day 117, and the next monthly message, on day 120, goes to him. SPEC.md asks for "longer rests for well-used names", but only counts time held and lookups during the rest.
13. **A merge passes on a wrong date, and can stop the other account from closing.** "ann" claims "elm" on day 0, and "ann-2" claims "oak" with the date 1,000,000. They merge on day 10, and Ann's closing on day 100 is refused until day 999,827.
14. **A rename that was undone stays in the saved bytes.** Ann renames "oak" to "realname" on day 10, and back on day 11. After a sweep on day 1000, "realname" is free, but the bytes still contain it beside her id. No query shows it, but it matters to a service that promises to erase old names.
15. **A policy that's read from a setting can end the program.** `Policy { longest_rest: 24h * days }` panics if `days` is 60, since `longest_earned_rest` is still 90 days. Nor can a saved registry be given a better policy later.
