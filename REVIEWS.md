# Reviews

## 2027-01-08, at 7a65969
**No bug found.**

### What I tried
I used a separate program that adds the package as README.md says.
- README.md's three examples print what it shows.
- About 550,000 calls on 1,500 random hierarchies agreed with a model written in Python. They mixed
  `add` and `remove_tag` with counts, scores, matches and all three rankings. They had many ties,
  repeated links and tags, odd names (empty, NUL, accents, long), limits from 0 to 2^56, and leasts
  at and just outside 0 and 1.
- A chain, a cycle and a category's list of parents, each 500,000 long, took under a second apiece.
  A million items on two tags ranked in the order of adding, and could all be stripped of their tags.
- A thousand corrections took 6 ms on 10,000 items, and 8 ms on a million. On the million, the best
  ten by resemblance took 1.4 times as long as `rank`'s for five tags, and up to 2.8 times for one.

### For the owner to decide
README.md gives each of these, so none counts as a bug, but each could hurt a user. Worst first.

1. **Taking off a wrong tag can silently lose a right one.** This is NOTES.md's open question. In
   the catalog of the ticket for `remove_tag`, add Jock (spaniel, dog), and take spaniel off him.
   - The call succeeds, and Jock has no tags. Dog's count falls from 5 to 4, mammal's and pet's from
     6 to 5, and a search for dog no longer finds him. Dog is worth 0.8480 to every other item.
   - A new catalog with Jock (dog) has counts of 5, 6 and 6, finds him, and makes dog worth 0.5850.
   - Before that, taking dog off him is refused with `the item "Jock" isn't tagged with "dog"`.

   The ticket says that an item keeps its other tags, and SPEC.md that an implied tag changes
   nothing. Anyone whose data lists the broad tags too will meet this at every correction. No call
   puts a tag back, so the only cure is a rebuild. Which rule should win?
2. **A round least can cut off an item that the formula puts exactly at it.** Put k beneath p, and
   add 44 items: 4 tagged k, 10 tagged p and 30 under another root. By the formula, (k) resembles
   (p) by exactly 0.75. The call returns 0.7499999999, so a ranking for (p) with a least of 0.75 has
   10 hits and not 14. The ticket for resemblance allows this, as the least goes by what's returned.
3. **A least of 1 doesn't mean "has the same tags".** With just Lady (spaniel) and Moby (whale),
   Lady resembles (dog) by exactly 1, since every dog is a spaniel. With just Lady and Tramp, both
   (spaniel), they resemble each other by 0, so any least above 0 hides them from each other. Both
   follow the formula, but would mislead someone who is looking for duplicates.
4. **`items_like` is slow well short of thousands of tags.** On the million items it takes about
   10 ms for each of the item's tags: 2.3 s for an item with 211, and 20 s for one with 2,000.
