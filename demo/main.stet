// Searches a small photo library. Give it the tags to look for, or none for an example.

import likeness { Category, Hit, Taxonomy }

fn photo_library() -> Taxonomy {
  var photos = Taxonomy.new([
    Category { name: "animal" },
    Category { name: "mammal", parents: ["animal"] },
    Category { name: "pet", parents: ["animal"] },
    Category { name: "dog", parents: ["mammal", "pet"] },
    Category { name: "spaniel", parents: ["dog"] },
    Category { name: "terrier", parents: ["dog"] },
    Category { name: "whale", parents: ["mammal"] },
    Category { name: "goldfish", parents: ["pet"] },
    Category { name: "place" },
    Category { name: "coast", parents: ["place"] },
    Category { name: "beach", parents: ["coast"] },
    Category { name: "harbor", parents: ["coast"] },
    Category { name: "garden", parents: ["place"] },
  ])

  photos.add("Fetch on the quay", ["spaniel", "harbor"])
  photos.add("Digging up the roses", ["terrier", "garden"])
  photos.add("Low tide", ["beach"])
  photos.add("Breaching", ["whale"])
  photos.add("The pond", ["goldfish", "garden"])
  photos.add("First frost", ["garden"])
  photos.add("The bowl", ["goldfish"])
  photos
}

fn print_hit(hit: Hit) {
  Console.print("{hit.score.to_fixed(2)}  {hit.item}")
  for each in hit.matches {
    reason = match each.via {
      some(via) => "{via.partner}, by way of {via.ancestor}"
      none => "nothing like it"
    }

    Console.print("      {each.score.to_fixed(2)}  {each.tag}: {reason}")
  }
}

fn main() {
  asked = Env.args().map(argument => argument.utf8_lossy())
  query: List<Text> = if asked.is_empty() { ["terrier", "beach"] } else { asked }
  for hit in photo_library().rank(query, 3) { print_hit(hit) }
}
