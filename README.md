# likeness
Matches tags that are related even when none are equal, so that an item tagged spaniel answers a
search for terrier. You supply a hierarchy, in which a category may have several parents, and some
tagged items. The fewer items there are beneath an ancestor that two tags share, the more alike the
tags are.

## Using it
Add this folder to your project:

    stet add PATH_TO_THIS_FOLDER local/likeness

```stet
import local/likeness { Category, Taxonomy }

fn main() {
  var pets = Taxonomy.new([
    Category { name: "mammal" },
    Category { name: "pet" },
    Category { name: "dog", parents: ["mammal", "pet"] },
    Category { name: "spaniel", parents: ["dog"] },
    Category { name: "terrier", parents: ["dog"] },
    Category { name: "whale", parents: ["mammal"] },
    Category { name: "goldfish", parents: ["pet"] },
  ])

  pets.add("Lady", ["spaniel"])
  pets.add("Moby", ["whale"])
  pets.add("Cleo", ["goldfish"])

  for hit in pets.rank(["terrier"], 2) {
    Console.print("{hit.item} scores {hit.score.to_fixed(2)}")
    for each in hit.matches {
      via = each.via else continue
      Console.print("  {each.tag} is like {via.partner}, by way of {via.ancestor}")
    }
  }
}
```
```text
Lady scores 1.00
  terrier is like spaniel, by way of dog
Moby scores 0.42
  terrier is like whale, by way of mammal
```
demo/main.stet is a longer example, which takes its query from the command line.

| Call | What it does |
|-|-|
| `Taxonomy.new(categories)` | Takes the hierarchy, in any order. It may have several roots. |
| `add(item, tags)` | Adds an item. Later scores take it into account. |
| `rank(query, limit)` | Returns the best items, each with its score and a match for each query tag. |
| `compare(query, tags)` | Returns the same score and matches for any set of tags. |
| `similarity(a, b)` | Scores two concepts. |
| `common_ancestor(a, b)` | Names the ancestor behind that score, or returns none. |
| `count(category)` | Says how many items are at or beneath a category. |
| `information(category)` | Says what it's worth to share a category. |
| `item_count()` | Says how many items there are. |

Bad input fails with a `Problem` that names the culprit: `:cycle`, `:duplicate_category`,
`:unknown_parent`, `:duplicate_item` or `:unknown_tag`.

## How it scores
- **A category** is worth log2((items + 1) / (items beneath it + 1)) bits. That's 0 if it has every
  item, and there's no fixed top, so only compare scores from the same catalog.
- **Two concepts** score what their rarest shared ancestor is worth (Resnik's measure), or 0 if they
  share none. A concept counts as its own ancestor.
- **A set of tags** scores the mean of each query tag's best match. Tags that a more specific one
  implies are dropped first, on both sides. For a score that runs both ways, average `compare(a, b)`
  and `compare(b, a)`.
- **A ranking** leaves out items that share no ancestor with the query. Items that tie stay in the
  order in which they were added.

With 50,000 categories and a million items of five tags, adding an item took about 17 µs, and the
best ten for five tags took 0.15 s. Each further hit took about 40 µs, and the whole run took 240 MB
(test/scale.stet).

## What's proved
These hold for every call that returns.
- A category's count is the number of items beneath it, each counted once.
- No concept is more similar to another than to itself, and two concepts score the same either way
  round.
- Adding a tag that's repeated or implied changes nothing in what `add` stores, or in what `compare`
  and `rank` return.
- A circular hierarchy is never accepted, and one that's accepted has just the categories and links
  that were given.
- The ancestor in a match is shared by the tag and its partner, and no other tag of the item shares
  a rarer one. A rarer ancestor never scores less.
- `rank` returns items best first, each with its own score and matches. It only leaves out a related
  item if `limit` others rank above it.
- `add` refuses just a name that's in use or an unknown tag, and then changes nothing.

## What's only tested
- That every sound hierarchy is accepted, and that a reported cycle is real. Both are tried on every
  graph of four categories.
- That the scores, which are worked out in whole numbers, match the formula to eight decimal places.
- That `information` returns a category's worth, and that an item beneath a query tag outscores one
  that's only related to it.
- Which partner or ancestor wins a tie, the order of the matches, and that the order of the
  categories makes no difference.

Indexes and overflow are checked at run time where they aren't proved. The package panics beyond
2^30 categories or links, or 2^32 - 1 items.
