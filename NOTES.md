# Notes

## Open questions about the spec
- **Is a release beyond the cap refused, as a rename is?** The spec only names renames. Here it is, since the alternatives are to break the cap or to cut a rest short. So an owner who leaves with many names has to release them a few at a time, and holds the others until then.
- **How does a lookup extend a rest?** Here it keeps the name resting until a quiet period after that lookup, up to the cap. So a burst of lookups counts as one, and one early in a long rest changes nothing.
- **How long is a rest?** The spec gives no numbers, so they're all in a Policy, whose defaults are our guesses.

## Rules that must always hold
1. A name has at most one owner, and nobody but that owner can make them lose it.
2. While a name rests, only its last owner can take it. Once the rest is over, anyone can.
3. A name that I held for longer never earns a shorter rest, and nothing that others do cuts its rest short.
4. However often a name is looked up, its rest ends by the cap.
5. My old name forwards to the name that I have now, through all my later renames. It never leads to someone else's name, or round in a loop.
6. No owner has more resting names than the cap.
7. A request that's refused changes nothing.
