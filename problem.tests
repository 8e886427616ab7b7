expect "{Problem.duplicate_category("dog")}" == `the category "dog" is listed twice`
expect "{Problem.unknown_parent("dog", "pet")}" == `"dog" has the unknown parent "pet"`
expect "{Problem.cycle(["dog"])}" == "the hierarchy is circular: dog -> dog"
expect "{Problem.unknown_tag("wolf")}" == `the tag "wolf" isn't a category`
expect "{Problem.duplicate_item("Lady")}" == `the item "Lady" has already been added`
expect "{Problem.unknown_item("lady")}" == `the item "lady" hasn't been added`
expect "{Problem.bad_least(1.5)}" == "the least resemblance, 1.5, isn't a number from 0 to 1"
expect "{Problem.not_tagged("Rex", "toy")}" == `the item "Rex" isn't tagged with "toy"`
