# Notes

## Rules that must always hold
1. An item counts once toward a category, however many of its tags or routes lead there.
2. A circular hierarchy is refused, and a sound one is accepted.
3. A call that's refused changes nothing, and the refusal names a real culprit.
4. Adding a tag that a more specific one already implies changes nothing, on an item, in a query or
   on either side of a comparison or a resemblance. So it gets no match of its own, and `remove_tag`
   neither takes it off an item nor leaves it behind.
5. No concept is more similar to another than to itself, and no set resembles another more than
   itself. A set that's worth anything resembles itself by exactly 1.
6. A resemblance is from 0 to 1, and exactly the same either way round.
7. The ancestor shown for a tag is really shared with its partner, and no tag of the item shares a
   rarer one.
8. No item is ranked below, or left out in favor of, one that scores less, by the score that the
   ranking returns. The one exception is the item that `items_like` was asked about. Rounding may
   part or swap items that the formula ties or all but ties, within the limit that README.md gives.
9. After a tag is taken off, every count, score, match and ranking is exactly that of a new catalog
   with the same items, added in the same order, each with the tags that it now has.
10. A call doesn't walk the same ancestors again for each of an item's tags, each repeat or each
    hit. Only a ranking may do so for each query tag, so a query of many tags may be slow. In
    `items_like`, the query is the tags of the item that was asked about.
11. For a query of any size, even an empty one, the best ten by resemblance take at most three times
    as long as `rank`'s best ten on README.md's million items. On its two catalogs of 3,000 items
    they take at most four times as long, or a millisecond if that's more. The same goes for
    `items_like`, against `rank` for the item's tags.

## Other rules
- Names are compared and ordered by their bytes, so "Dog" and "dog" are different categories, and
  "Zebra" comes before "ant".
- A category's depth, which breaks ties, is the length of its longest path to a root.
- A parent that's listed twice is one link.
- If an item has both a name that's in use and an unknown tag, the refusal names the tag.
- An item with no tags counts toward the number of items, and is never a hit.
- An item that only shares an ancestor that every item has is still a hit, with a score of 0.
- An empty query scores 0 and has no hits.
- A least of -0.0 is 0.
