# Reviews

## 2027-01-08, at 7a65969
**No bug found.**

### What I tried
I used a separate program that adds the package as README.md says.
- README.md's three examples print what it shows.
- About 550,000 calls on 1,500 random hierarchies agreed with a model written in Python. They mixed
  `add` and `remove_tag` with counts, scores, matches and all three rankings. They had many ties,
  repeated links and tags, odd names (empty, NUL, accents, long), limits from 0 to 2^56, and leasts
  at and just outside 0 and 1.
- A chain, a cycle and a category's list of parents, each 500,000 long, took under a second apiece.
  A million items on two tags ranked in the order of adding, and could all be stripped of their tags.
- A thousand corrections took 6 ms on 10,000 items, and 8 ms on a million. On the million, the best
  ten by resemblance took 1.4 times as long as `rank`'s for five tags, and up to 2.8 times for one.

### For the owner to decide
README.md gives each of these, so none counts as a bug, but each could hurt a user. Worst first.

1. **Taking off a wrong tag can silently lose a right one.** This is NOTES.md's open question. In
   the catalog of the ticket for `remove_tag`, add Jock (spaniel, dog), and take spaniel off him.
   - The call succeeds, and Jock has no tags. Dog's count falls from 5 to 4, mammal's and pet's from
     6 to 5, and a search for dog no longer finds him. Dog is worth 0.8480 to every other item.
   - A new catalog with Jock (dog) has counts of 5, 6 and 6, finds him, and makes dog worth 0.5850.
   - Before that, taking dog off him is refused with `the item "Jock" isn't tagged with "dog"`.

   The ticket says that an item keeps its other tags, and SPEC.md that an implied tag changes
   nothing. Anyone whose data lists the broad tags too will meet this at every correction. No call
   puts a tag back, so the only cure is a rebuild. Which rule should win?
2. **A round least can cut off an item that the formula puts exactly at it.** Put k beneath p, and
   add 44 items: 4 tagged k, 10 tagged p and 30 under another root. By the formula, (k) resembles
   (p) by exactly 0.75. The call returns 0.7499999999, so a ranking for (p) with a least of 0.75 has
   10 hits and not 14. The ticket for resemblance allows this, as the least goes by what's returned.
3. **A least of 1 doesn't mean "has the same tags".** With just Lady (spaniel) and Moby (whale),
   Lady resembles (dog) by exactly 1, since every dog is a spaniel. With just Lady and Tramp, both
   (spaniel), they resemble each other by 0, so any least above 0 hides them from each other. Both
   follow the formula, but would mislead someone who is looking for duplicates.
4. **`items_like` is slow well short of thousands of tags.** On the million items it takes about
   10 ms for each of the item's tags: 2.3 s for an item with 211, and 20 s for one with 2,000.

## 2027-01-08, at 6352570
**No bug found.** This review looked where the one above didn't, and its four points still stand.

### What I tried
- Other builds of a caller: 100 random catalogs of 1,500 items, with corrections and non-ASCII
  names, gave the same 230,000 hits, bit for bit, natively, in JavaScript and in WebAssembly.
  `stet release --no-tests` accepts the package.
- Sharing a catalog: a copy is untouched by corrections to the original, even those made while
  looping over a ranking. Of 200 tasks that each added an item and took the same tag off Rex, one
  got the tag, and the count was right. 200 readers of a frozen catalog agreed.
- The demo with unknown, empty, implied and non-UTF-8 arguments. A catalog with no categories, the
  messages for cycles, and leasts of NaN, infinity and one step outside 0 and 1.
- Memory: listing 200 implied or repeated tags on each of 200,000 items takes no more than listing
  one, and six million refused calls leave nothing behind. Names of 1,900 bytes that differ only in
  the middle, and a root with a million children, cause no crawl.
- Against the commit before `remove_tag`, a run of `add` and all three rankings gave the same items
  and scores, with instruction counts within 1%.

### For the owner to decide
None is a wrong answer by README.md's formulas. Worst first.

1. **Unrelated items make everything else look alike, so a least doesn't keep its meaning.** Put dog
   and whale beneath animal, and add ten of each. (dog) resembles (whale) by 0, and the items like a
   dog, with a least of 0.8, are the nine other dogs. Now add 980 items with no tags, or under
   another root. The resemblance is 0.8567, and all ten whales pass that least too. README.md warns
   against comparing catalogs only for scores in bits, and offers `least` for "close matches only".
   Someone who adds items first and tags them later would meet this. Should untagged items count?
2. **A ranking by resemblance can take 12 times as long as `rank`.** README.md says that it takes
   "one more pass", but over the hierarchy that pass costs about eleven of `rank`'s. With 50,000
   categories and 3,000 items, the best ten take 13 ms against 1 ms for one tag, and 4 times as long
   for five. Calling `items_like` for each of those items, of 14 tags each, took 76 to 80 s.
3. **NOTES.md's limit of three times has little room, and fails for an empty query.** On the million
   items, an empty query takes about 14 ms against 2 ms. For 14 one-tag queries, the medians of 41
   runs were 2.0 to 2.8 times, but the fastest runs reached 3.7 on this noisy machine. Should the
   limit be for five tags, as it's tested?
4. **A limit that means "all" takes much more memory than the catalog.** On a million items that
   took 150 MB, `items_like` with a limit of 2^56 and a least of 0 took 1.6 GB and 17 s. README.md
   gives each hit's time, but not its memory.
