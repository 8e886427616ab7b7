# likeness
This package searches tagged items, and finds related ones even when no tags are equal. An item
tagged spaniel answers a search for terrier, because both are dogs.

You supply a hierarchy of categories, in which a category may have several parents, and some items
that are tagged with those categories. The fewer items there are beneath an ancestor that two tags
share, the more alike the tags are.

## A first search
Add this folder to your Stet project:

    stet add PATH_TO_THIS_FOLDER local/likeness

Then put this in a file, and run it with `stet run FILE`. It builds a catalog of three items, and
asks `rank` for the two that best answer the query (terrier).
```stet
import local/likeness { Category, Taxonomy }

fn main() {
  var pets = Taxonomy.new([
    Category { name: "mammal" },
    Category { name: "pet" },
    Category { name: "dog", parents: ["mammal", "pet"] },
    Category { name: "spaniel", parents: ["dog"] },
    Category { name: "terrier", parents: ["dog"] },
    Category { name: "whale", parents: ["mammal"] },
    Category { name: "goldfish", parents: ["pet"] },
  ])

  pets.add("Lady", ["spaniel"])
  pets.add("Moby", ["whale"])
  pets.add("Cleo", ["goldfish"])

  for hit in pets.rank(["terrier"], 2) {
    Console.print("{hit.item} scores {hit.score.to_fixed(2)}")
    for each in hit.matches {
      via = each.via else continue
      Console.print("  {each.tag} is like {via.partner}, by way of {via.ancestor}")
    }
  }
}
```
```text
Lady scores 1.00
  terrier is like spaniel, by way of dog
Moby scores 0.42
  terrier is like whale, by way of mammal
```
Each item that's returned is a *hit*. It has a *match* for each query tag, which names the item's
closest tag (the *partner*) and the ancestor that the two share.

A match scores what that ancestor is *worth*. Worth is measured in bits, and the fewer items a
category has beneath it, the more it's worth. Here dog has one of the three items and is worth 1
bit, while mammal has two and is worth 0.42. A hit's score is the mean of its matches' scores.

demo/main.stet is a longer example, which takes its query from the command line. To try it, run
`stet run demo/main.stet -- terrier beach` in this folder.

## Searching by resemblance
`rank` looks one way, from the query to the item. A *resemblance* looks both ways. Each side has a
*coverage*, which is the share of its own tags' worth that its matches on the other side make up.
The resemblance is the mean of the two coverages, so it runs from 0 to 1.

A ranking by resemblance also takes a *least*, which is the lowest resemblance that a hit may have.
A least of 0 cuts off nothing. These lines go on from the first example, at the end of its `main`,
and the search by resemblance has a limit of 10 and a least of 0.5:
```stet
  pets.add("Zoo", ["spaniel", "whale", "goldfish"])

  for hit in pets.rank(["spaniel"], 2) {
    Console.print("{hit.item} scores {hit.score.to_fixed(2)}")
  }

  for hit in pets.rank_by_resemblance(["spaniel"], 10, 0.5) {
    Console.print("{hit.item} resembles it by {hit.resemblance.score.to_fixed(2)}")
  }

  for hit in pets.items_like("Lady", 1, 0.0) { Console.print("{hit.item} is most like Lady") }
```
```text
Lady scores 0.74
Zoo scores 0.74
Lady resembles it by 1.00
Zoo resembles it by 0.81
Zoo is most like Lady
```
In a hit's `resemblance`, the `first` side is the query and the `second` is the item.

- Use `rank` to find items that **have** what you ask for, whatever else they have. An item's other
  tags cost it nothing, so items with many tags tend to win.
- Use `rank_by_resemblance` when the query **describes the whole item**, or to get close matches
  only. An item's other tags count against it, and a least can cut off the poor ones.
- Use `items_like` for "more like this one".

### Before you rely on a least
**Choose a least again when the catalog changes much.** Resemblances move with the catalog, just as
scores in bits do, and unrelated items raise them by making a shared ancestor rarer. With ten dogs
and ten whales beneath animal, dog resembles whale by 0, and a least of 0.8 gives just the dogs. Add
980 items with no tags, or under another root, and it's 0.8567, so every whale passes too.

**A least of 1 is no test for having the same tags.** A resemblance of 1 means that each side is
worth something, and that every tag's best match is worth as much as the tag itself.
- Different tags can reach 1. With only Lady (spaniel) and Moby (whale), Lady resembles (dog) by 1,
  since every dog is a spaniel.
- The same tags can miss it. With only Lady and Tramp, both (spaniel), they resemble each other by
  0, since a tag that every item has is worth nothing.

To find duplicates, use a least of 0 and a limit that leaves nothing out, and keep the hits whose
two sides have matches for the same tags. On a large catalog that takes much more time and memory
than a small limit does, as "What it costs" shows.

## Taking a tag off an item
Say that Zoo has no spaniel after all. Without it spaniels are rarer, so Lady's score rises:
```stet
  pets.remove_tag("Zoo", "spaniel")

  for hit in pets.rank(["spaniel"], 2) {
    Console.print("{hit.item} scores {hit.score.to_fixed(2)}")
  }
```
```text
Lady scores 1.32
Moby scores 0.32
```
- Every later answer is that of a new catalog with the same items, added in the same order, each
  with the tags that it now has.
- The item keeps its name, its other tags and its place in the order. If that was its last tag, it
  stays, like an item that was added with none. A tag that was listed twice goes in one call.
- An unknown tag is refused by `:unknown_tag`. Failing that, an unknown item is refused by
  `:unknown_item`, and then a tag that the item isn't tagged with by `:not_tagged(item, tag)`. A
  call that's refused changes nothing.
- **An implied tag isn't one of the item's tags, even if you listed it.** A tag is *implied* when
  the item has another that's beneath it. An item that was added with (spaniel, dog) is the same as
  one that was added with (spaniel). Taking dog off it is refused, and taking spaniel off leaves it
  with no tags, so it's no longer a dog.

## The calls
| Call | What it does |
|-|-|
| `Taxonomy.new(categories)` | Takes the hierarchy, in any order. It may have several roots. |
| `add(item, tags)` | Adds an item. Later scores take it into account. |
| `remove_tag(item, tag)` | Takes one tag off an item. Later scores take that into account. |
| `rank(query, limit)` | Returns the best items, each with its score and a match for each query tag. |
| `compare(query, tags)` | Returns the same score and matches for any set of tags. |
| `rank_by_resemblance(query, limit, least)` | Returns the items that most resemble the query, each with its whole resemblance. |
| `items_like(item, limit, least)` | Does the same with an item's tags as the query, and leaves that item out. |
| `resemblance(first, second)` | Scores two sets of tags both ways, from 0 to 1, with each side's coverage and matches. |
| `similarity(a, b)` | Scores two categories, in bits. |
| `common_ancestor(a, b)` | Names the ancestor behind that score, or returns none. |
| `count(category)` | Says how many items are at or beneath a category. |
| `information(category)` | Says what a category is worth, in bits. |
| `item_count()` | Says how many items there are. |

Bad input fails with a `Problem` that names the culprit: `:cycle`, `:duplicate_category`,
`:unknown_parent`, `:duplicate_item`, `:unknown_item`, `:unknown_tag`, `:not_tagged` or
`:bad_least`. The last is for a `least` that isn't a number from 0 to 1.

## How it scores
- **A category** is worth log2((items + 1) / (items beneath it + 1)) bits. That's 0 if it has every
  item, and the added 1s keep it finite if it has none. There's no fixed top, so only compare scores
  from the same catalog.
- **Two categories** score what their rarest shared ancestor is worth (Resnik's measure), or 0 if
  they share none. A category counts as its own ancestor.
- **A set of tags** scores the mean of each query tag's best match. Tags that a more specific one
  implies are dropped first, on both sides.
- **A resemblance** is the mean of the two sides' coverages. A side's coverage is the total of its
  tags' best matches on the other side, divided by the total worth of its own tags. It's 0 if
  they're worth nothing, so a set of tags that every item has resembles even itself by 0.
- **A ranking** leaves out items that share no ancestor with the query. Items with equal scores
  stay in the order in which they were added. Scores are rounded to about a billionth of a bit, so
  two items that the formula would tie, or all but tie, can come in either order.
- **A ranking by resemblance** does the same, and also leaves out items below the least. Both the
  order and the least go by the resemblance that's returned. That comes from the rounded scores, so
  it's within 10^-8 / w of the formula, where w is the mean worth of a side's tags, on the side
  where that's lower. Two items can swap if the formula puts them closer than their two limits
  together. The limit is 10^-8 for tags that are worth a bit each, but 0.007 for a tag that only one
  item in a million lacks. A side that's worth nothing makes the resemblance exactly 0. Rounding may
  also cut off an item that the formula puts exactly at the least.

## What it costs
`add`, `compare` and `resemblance` take time in proportion to their tags and the categories and
links above them. `rank` passes over the whole hierarchy and every item once for each query tag, so
a query with many tags is slow. The rankings by resemblance do that too, and then take one more pass
over each, or none at all for an empty query. In `items_like`, the query is the item's tags.
`remove_tag` costs about what adding that item did, however many items there are.

A catalog of 50,000 categories and a million items of five tags took about 160 MB. Adding an item
took about 12 µs, and taking a tag off each of a thousand items took 12 ms in all. A query of five
tags cost this much:

| Ranking | The best ten | Each further hit | A limit that leaves nothing out |
|-|-|-|-|
| `rank` | 0.09 s | 6 µs and 0.8 KB | 6 s and 0.8 GB |
| By resemblance | 0.08 s | 10 µs and 1.5 KB | 10 s and 1.5 GB |

That memory is on top of the catalog's. A hit holds its matches, so it grows with the query's tags,
and by resemblance with the item's too.

On those million items, **`items_like` took about 13 ms for each of the item's tags,** and 10 ms
more for the call. That's 0.08 s for an item with five tags, and 2.6 s for one with 200.

With 50,000 categories and 3,000 items of 14 tags, the best ten for one tag took 0.5 ms, or 1 ms by
resemblance. With 350,000 categories they took 4 ms and 7 ms.

test/scale.stet and test/vocabulary.stet print most of these times, once they're built with
`stet build`. The memory and the table's last column were measured by hand.

## What's proved
`stet prove` proves the rules below for every input. They hold for every call that doesn't panic,
and the last section says when one can. Two things apply to them all:
- An item's tags, or a query's, are those that are left once the implied ones are dropped.
- Scores, and so every order and tie, come from a rounded logarithm. That it's close to the true
  one is only tested.

**Hierarchies and items**
- A hierarchy with a cycle, a repeated category or an unknown parent is never accepted. One that's
  accepted has just the categories and links that were given.
- A hierarchy is only refused for a fault that it really has, so a sound one never is. For a cycle,
  that rests on a check at run time (see below).
- `add` refuses just a name that's in use or an unknown tag, and then changes nothing.
- The calls that only read refuse just an unknown tag, an unknown item or a least that isn't from 0
  to 1, even with a limit of 0.
- A refusal names its culprit. Of several unknown tags it names the first, and it only names a bad
  least if nothing else is wrong.
- A category's count is the number of items at or beneath it, each counted once.
- Adding a tag that's repeated or implied changes nothing in what `add` accepts and stores, or in
  what `compare`, `rank`, `resemblance` and `rank_by_resemblance` return.

**Taking a tag off**
- `remove_tag` refuses just an unknown tag, an unknown item or a tag that the item isn't tagged
  with. It names the first of those that applies, and changes nothing.
- Otherwise it takes that tag off that item alone, and every item keeps its name and its place.
- The item keeps its other tags, **apart from any implied ones that you listed,** which `add` never
  stored. So an item that was added with (spaniel, dog) is no longer a dog once spaniel is off.
- The catalog is then the same as a new one with the same items, added in the same order, each with
  the tags that it kept.
- The tag's count falls by one. Any other count that changes is of a category above the tag, and
  also falls by one.

**Scores**
- `information` returns what a category is worth, which is the same in every other score. A rarer
  category is never worth less, and none is worth less than 0.
- No category is more similar to another than to itself, and two categories score the same either
  way round. They never score less than 0, and score just 0 if they share no ancestor.
- When `compare` is asked for one tag, anything at or beneath that tag scores its `information`, and
  nothing scores more.

**Matches and rankings**
- The ancestor in a match is shared by the tag and its partner, and no other tag of the item shares
  a rarer one. `common_ancestor` follows the same rule.
- Of equally rare ancestors the deepest is shown, and then the first by name. The partner is chosen
  the same way among the tags beneath that ancestor. Matches are listed deepest tag first, and then
  by name.
- `rank` returns items best first, each once and with its own score and matches. Those with equal
  scores are in the order in which they were added.
- An item is only a hit if it shares an ancestor with the query, and then it's only left out if
  `limit` others rank above it.

**Resemblance**
- Coverages and resemblances follow the formulas in "How it scores". Each side's matches follow the
  same rules as `compare`'s.
- A resemblance is from 0 to 1, and exactly the same either way round. No set resembles another more
  than itself, and a set with any tag that's worth anything resembles itself by exactly 1.
- `rank_by_resemblance` and `items_like` return items best first, each once and with its own
  resemblance. Those with equal resemblances are in the order in which they were added.
- An item is only a hit there if it shares an ancestor with the query, reaches the least and isn't
  the item that was asked about. Then it's only left out if `limit` others rank above it.
- Apart from the item that was asked about, none that's left out has a higher resemblance than a
  hit.

## What's only tested
`stet test --scripts` tries these on some inputs, and no proof covers them:
- That the rounded logarithm matches the formula to eight decimal places, and that of two
  categories, the one with more items is always worth less. Both are tried on every count in a
  catalog of a hundred million items (test/logarithm.stet).
- That in a search for one tag, an item beneath it scores strictly more than one that's only related
  to it.
- That time and memory grow as "What it costs" says, in six shapes of hierarchy
  (tests/growth.tests). The rankings are only tried there with one or two query tags.
- That on the million items, the best ten by resemblance take at most three times as long as
  `rank`'s, and so do the ten most like an item. It's tried with up to five tags, from the root to
  the narrowest categories, and with none (test/scale.stet).
- That on the two catalogs of 3,000 items they take at most four times as long, or a millisecond if
  that's more. It's tried in the same way, with up to 50 tags on the smaller hierarchy and five on
  the larger (test/vocabulary.stet).
- That a thousand calls of `remove_tag` on the million items take under a quarter of a second
  (test/scale.stet).
- The limit on a resemblance's rounding. It follows from the logarithm's eight places, and is tried
  on tags that nearly all of a million items have (test/scale.stet).
- That the graph library's search doesn't panic or report a false cycle. It's tried on every graph
  of four categories, on generated ones, and on one of 100,000 levels.
- That the order in which the categories are given makes no difference to any answer. If they're
  refused, it can change which fault is named.
- That a set of fewer than 2^28 tags can't overflow its total.
- The wording of a `Problem`.

tests/model.tests also compares counts, scores, matches, resemblances, rankings and taking tags off
with a slow, plain model.

## What's checked at run time
It's proved that every call in the table ends, and that no index or sum in the package's own code
goes out of range. It panics on purpose:
- if the graph library reports a cycle that isn't there, which is checked each time it reports one
- beyond 2^30 categories or links, or 2^32 - 1 items
- if a set's total score or worth overflows, which takes at least 2^28 tags.

A ranking's limit is a `Size`, so a negative one panics in the caller's code.
