import ./examples { asked, gloves_with }

test "a question may not use a detail's words, however they're spelled" {
  items = [gloves_with(["A red reindeer stitched on the left glove", "Label says Äiti, size 8"])]
  expect giveaway("Are there REINDEERS on it?", items) == "reindeer"
  expect giveaway("Any stitching?", items) == "stitched"
  expect giveaway("Is it aiti’s?", items) == "aiti"
  expect giveaway("Is it an 8?", items) == "8"
  expect giveaway("What is on the glove?", items) is none
}

test "a question may not name a sum that's written with its sign, or initials without their dots" {
  items = [gloves_with(["A 50€ note", "Marked Y.W."])]
  expect giveaway("Is there 50 euros in it?", items) == "50"
  expect giveaway("Does it say YW?", items) == "yw"
  expect giveaway("Does it say AS?", [gloves_with(["Marked a.s."])]) == "A.S."
}

// Each of these is a key word, and none is like another.
table Key  | in_detail: Str | in_question: Str {
  capitals | "Moose"        | "mOOSE"
  accents  | "Äiti"         | "aiti"
  combined | "tyttö"        | "tytto\u{308}"
  cyrillic | "Маша"         | "МАША"
  number   | "14"           | "14"
  initial  | "Z"            | "z"
  plural   | "dog"          | "dogs"
  es       | "fox"          | "foxes"
  ies      | "puppies"      | "puppy"
  pictured | "owl🦉"        | "owl"
  singular | "cats"         | "cat"
  ending   | "stitched"     | "stitching"
  finnish  | "poro"         | "poron"
  money    | "50€"          | "50"
  unit     | "32GB"         | "32"
  code     | "6"            | "x6"
  brand    | "LV™"          | "lv"
  dotted   | "Y.W."         | "YW"
  undotted | "KJ"           | "K. J."
  ed       | "dye"          | "dyed"
  doubled  | "ripped"       | "rip"
  ing      | "sew"          | "sewing"
  ves      | "knife"        | "knives"
}

table Gap  | text: Str {
  space    | " "
  comma    | ", "
  hyphen   | "-"
  slash    | "/"
  quote    | "”"
  dash     | "—"
  hard     | "\u{a0}"
  new_line | "\n"
  wide     | "、"
}

test "a question is refused just when it has a key word, however the two are punctuated" (
  written: List<(Key, Gap)>,
  typed: List<(Key, Gap)>,
) {
  detail = written.map(((key, gap)) => "{key.in_detail}{gap.text}").join("")
  question = typed.map(((key, gap)) => "{gap.text}{key.in_question}").join("")
  is_shared = written.any(((key, _)) => typed.any(((other, _)) => other == key))
  items = [gloves_with(["Fur"]), gloves_with(["Velvet", "With the {detail}"])]
  expect (giveaway("Has it{question}?", items) is not none) == is_shared
}

test "each spelling of a key word is caught by itself, either way round" {
  key = each(Key.all)
  expect giveaway("Has it {key.in_question}?", [gloves_with(["With {key.in_detail}"])]) is not none
  expect giveaway("Has it {key.in_detail}?", [gloves_with(["With {key.in_question}"])]) is not none
}

test "a detail made only of small words can't be quoted either" {
  expect giveaway("Does it say to my A?", [gloves_with(["To my A"])]) == "To my A"
}

test "a word that only begins like the kind is still a secret" {
  var book = gloves_with(["A bookmark"])
  book.look.kind = :book
  expect giveaway("Has it a bookmark?", [book]) == "bookmark"
}

test "only the detail that a question touched counts as given away" {
  item = gloves_with(["Rabbit fur", "A coin inside"])
  earlier = [asked(:damage, "Any flaws?"), asked(:extras, "Any coins?")]
  expect item.details.map(detail => given_away(detail, item, earlier)) == [none, some("coin")]
}
