# Notes

## Open questions
None.

## Rules that must always hold
1. An item counts once toward a category, however many of its tags or routes lead there.
2. No concept is more similar to another than to itself.
3. Adding a tag that a more specific one already implies changes nothing, on an item, in a query or
   on either side of a resemblance. That includes what `remove_tag` later does to the item.
4. A circular hierarchy is refused, and a sound one is accepted.
5. The ancestor shown for a tag is really shared with its partner, and no tag of the item shares a
   rarer one.
6. No item is ranked below, or left out in favor of, one that scores less, by the score that the
   ranking returns. The one exception is the item that `items_like` was asked about.
7. A call that's refused changes nothing.
8. A refusal names a real culprit.
9. A call doesn't walk the same ancestors again for each of an item's tags, each repeat or each hit.
   Only a ranking may do so for each query tag, so a query of many tags may be slow. In
   `items_like`, the query is the tags of the item that was asked about.
10. A resemblance is from 0 to 1, and exactly the same either way round.
11. No set resembles another more than itself, and a set that's worth anything resembles itself by
    exactly 1.
12. After a tag is taken off, every count, score, match and ranking is exactly that of a new catalog
    with the same items, added in the same order, each with the tags that it now has.
13. For a query of any size, even an empty one, the best ten by resemblance take at most three times
    as long as `rank`'s best ten on README.md's million items. On its two catalogs of 3,000 items
    they take at most four times as long, or a millisecond if that's more. The same goes for
    `items_like`, against `rank` for the item's tags.

## Other rules
- A category's worth keeps its two added 1s, so it's finite when no item is beneath the category.
- `compare` and `rank` run one way, from the query to the item, so an item's other tags cost it
  nothing.
- An implied tag gets no row in an explanation.
- In every ranking, rounding may part or swap items that tie or all but tie, as long as README.md
  gives the limit and the order follows the scores that are returned.
- Names are compared exactly, so "Dog" and "dog" are different categories.
- Names are ordered by their bytes, so "Zebra" comes before "ant".
- If an item has both a name that's in use and an unknown tag, the refusal names the tag.
- A parent that's listed twice is one link.
- An item may have no tags. It counts toward the number of items, and is never a hit.
- An item that only shares an ancestor that every item has is still a hit, with a score of 0.
- In a search for dog, an item tagged spaniel scores the same as one tagged dog.
- Of equally rare ancestors, the deepest is shown, and then the first by name. The partner is chosen
  the same way among the tags beneath that ancestor, and matches are listed in the same order. Depth
  is the longest path to a root.
- An empty query scores 0 and has no hits.
- A set whose tags are worth nothing has a coverage of 0, so it resembles even itself by 0.
- A least is checked after the tags or the item, and a limit of 0 excuses none of them. A least of
  -0.0 is 0.
- An item isn't tagged with a tag that's only implied, even one that `add` was given. So taking dog
  off a spaniel is refused, since it would still be a dog.
- `remove_tag`'s time doesn't grow with the number of items. A thousand calls on README.md's million
  items take well under a second.
