# Notes

## Open questions
SPEC.md leaves these open. Each says what the package does today.

- **What is a category worth when no item is beneath it?** The usual measure, log(items / count), is
  infinite there, and a search for terrier has to work before anything is tagged terrier. So both
  numbers get one more: log2((items + 1) / (count + 1)). On a small catalog, scores are therefore
  lower than those of tools that use the plain measure.
- **How do the scores of several tags combine?** As the mean of each query tag's best match. It runs
  one way, from the query to the item, so an item's other tags cost it nothing.
- **Does an implied query tag get a row in the explanation?** No. SPEC.md asks for a partner "for each
  tag", but also says that adding an implied tag changes nothing, and the second rule wins.
- **Do two items tie if the formula gives them the same score from different counts?** Not always.
  Each match is rounded first, so counts of 1 and 20 score a billionth of a bit less than 2 and 13.
  About one such pair in six is parted, for two tags with counts under 100. With counts in the tens
  of thousands, rounding can also swap two items that the formula puts a billionth of a bit apart.
  The ranking follows the scores that it shows, and only equal ones keep the order of adding. The
  alternative is to compare exact products of counts, which takes numbers of any size.

## Rules that must always hold
1. An item counts once toward a category, however many of its tags or routes lead there.
2. No concept is more similar to another than to itself.
3. Adding a tag that a more specific one already implies changes nothing, on an item or in a query.
4. A circular hierarchy is refused, and a sound one is accepted.
5. The ancestor shown for a tag is really shared with its partner, and no tag of the item shares a
   rarer one.
6. No item is ranked below, or left out in favor of, one that scores less.
7. An item that's refused changes nothing.
8. A refusal names a real culprit.
9. A call doesn't walk the same ancestors again for each of an item's tags, each repeat or each hit.
   Only `rank` may do so for each query tag.

## Other rules
- Names are compared exactly, so "Dog" and "dog" are different categories.
- Names are ordered by their bytes, so "Zebra" comes before "ant".
- If an item has both a name that's in use and an unknown tag, the refusal names the tag.
- A parent that's listed twice is one link.
- An item may have no tags. It counts toward the number of items, and is never a hit.
- An item that only shares an ancestor that every item has is still a hit, with a score of 0.
- In a search for dog, an item tagged spaniel scores the same as one tagged dog.
- Of equally rare ancestors, the deepest is shown, and then the first by name. The partner is chosen
  the same way among the tags beneath that ancestor, and matches are listed in the same order. Depth
  is the longest path to a root.
- An empty query scores 0 and has no hits.
