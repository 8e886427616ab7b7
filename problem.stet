// The ways in which a caller's input can be refused.

pub type Problem =
  | duplicate_category(Text)
  | unknown_parent(category: Text, parent: Text)
  // Each category has the next as a parent, and the last has the first.
  | cycle(List<Text>)
  | unknown_tag(Text)
  | duplicate_item(Text)
  | unknown_item(Text)
  // The least resemblance that a ranking was asked for isn't a number from 0 to 1.
  | bad_least(F64)
  // The item doesn't have this tag, or only has it by way of a more specific one.
  | not_tagged(item: Text, tag: Text)

pub Problem is Shown {
  fn text(self) -> Text {
    match self {
      :duplicate_category(name) => "the category \"{name}\" is listed twice"
      :unknown_parent(category, parent) => "\"{category}\" has the unknown parent \"{parent}\""
      :cycle(names) => "the hierarchy is circular: {(names + names.first_items(1)).join(" -> ")}"
      :unknown_tag(name) => "the tag \"{name}\" isn't a category"
      :duplicate_item(name) => "the item \"{name}\" has already been added"
      :unknown_item(name) => "the item \"{name}\" hasn't been added"
      :bad_least(least) => "the least resemblance, {least}, isn't a number from 0 to 1"
      :not_tagged(item, tag) => "the item \"{item}\" isn't tagged with \"{tag}\""
    }
  }
}
