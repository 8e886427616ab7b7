// Taking a tag off an item leaves what a new catalog would have (rule 9 of NOTES.md).

part of likeness

// After a tag is taken off, the catalog is identical to a new one with the same items, added in the
// same order, each with the tags that it now has. So no later call can tell the two apart.
pub proof fn removing_is_like_rebuilding(
  taxonomy: Taxonomy,
  item: Text,
  tag: Text,
  empty: Taxonomy,
  items: List<Listing>,
) {
  require identical(empty.hierarchy, taxonomy.hierarchy) and empty.item_names.size == 0
  claim if after_removing(taxonomy, item, tag) returns corrected
      and corrected.has_just(items)
      and filled_with(empty, items) returns rebuilt {
    identical(corrected, rebuilt)
  }

  maps_go_by_entries()
  if after_removing(taxonomy, item, tag) returns corrected
      and corrected.has_just(items)
      and filled_with(empty, items) returns rebuilt {
    stores_the_same(corrected, rebuilt, items)
  }
}

// A correction that's accepted really stops the item counting toward that tag. Any other count that
// changes is of a category above the tag, and falls by just that one item.
pub proof fn removing_lowers_just_its_own_counts(
  taxonomy: Taxonomy,
  item: Text,
  tag: Text,
  category: Text,
) {
  spec names = taxonomy.hierarchy.names
  spec is_above = names.position(tag) is some(low)
    and names.position(category) is some(high)
    and is_under(taxonomy.hierarchy, low, high)

  claim if after_removing(taxonomy, item, tag) returns corrected
      and taxonomy.count(category) returns before
      and corrected.count(category) returns after {
    if after == before { category != tag } else { after == before - 1 and is_above }
  }
}

// The rest of this file is for the laws above.

data Listing { name: Text, tags: List<Text> }

fn after_removing(take taxonomy: Taxonomy, item: Str, tag: Str) -> Taxonomy {
  taxonomy.remove_tag(item, tag)
  taxonomy
}

fn filled_with(take taxonomy: Taxonomy, items: [Listing]) -> Taxonomy {
  proved require taxonomy.item_names.size == 0
  claim if succeeds {
    identical(result.hierarchy, (old taxonomy).hierarchy) and result.was_given(items)
  }

  for done, item in items {
    invariant taxonomy.was_given(items[..done])

    taxonomy.add(item.name, item.tags)
  }

  taxonomy
}

// These are the catalog's items, in order. Each one's tags may come in any order, and be repeated.
spec fn Taxonomy.has_just(self, items: [Listing]) -> Bool {
  items.size == @item_names.size and every at, item in items {
    item.name == @item_names.key_at(at) and every tag: Concept {
      numbered(@hierarchy, item.tags).has(tag) == @item_tags[at].has(tag)
    }
  }
}

// These are the catalog's items, in order, once their implied tags are dropped.
spec fn Taxonomy.was_given(self, items: [Listing]) -> Bool {
  items.size == @item_names.size and every at, item in items {
    item.name == @item_names.key_at(at) and every tag: Concept {
      is_most_specific(@hierarchy, numbered(@hierarchy, item.tags), tag) == @item_tags[at].has(tag)
    }
  }
}

proof fn stores_the_same(corrected: Taxonomy, rebuilt: Taxonomy, items: [Listing]) {
  require identical(corrected.hierarchy, rebuilt.hierarchy)
  require corrected.has_just(items), rebuilt.was_given(items)
  claim corrected.item_names.keys() == rebuilt.item_names.keys()
  claim corrected.item_tags == rebuilt.item_tags
  claim corrected.counts == rebuilt.counts

  prove every at, tags in corrected.item_tags { tags == rebuilt.item_tags[at] } by {
    prove has_none_implied(corrected.hierarchy, tags)
    same_members_sorted(tags, rebuilt.item_tags[at], (a, b) => a < b)
  }
}
