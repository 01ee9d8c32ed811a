import ./dates { on }
import ./examples { found_gloves, lost_gloves }

fn gloves_with(texts: [Str]) -> Item {
  details = texts.map(text => Detail { topic: :inside, text })
  Item { ..found_gloves("F-1", "401", on(4, "12:00")), details }
}

fn asked(topic: Topic, text: Text) -> Question { Question { loss: "C-1", topic, text } }

test "a question may not use a detail's words, however they're spelled" {
  items = [gloves_with(["A red reindeer stitched on the left glove", "Label says Äiti, size 8"])]
  expect giveaway("Are there REINDEERS on it?", items) == "reindeer"
  expect giveaway("Any stitching?", items) == "stitched"
  expect giveaway("Is it aiti’s?", items) == "aiti"
  expect giveaway("Is it an 8?", items) == "8"
  expect giveaway("What is on the glove?", items) is none
}

test "a question may not name a sum that's written with its sign, or initials without their dots" {
  items = [gloves_with(["A 50€ note", "Marked Y.W."])]
  expect giveaway("Is there 50 euros in it?", items) == "50"
  expect giveaway("Does it say YW?", items) == "yw"
  expect giveaway("Does it say AS?", [gloves_with(["Marked a.s."])]) == "A.S."
}

// Each of these is a key word, and none is like another.
table Key  | in_detail: Str | in_question: Str {
  capitals | "Moose"        | "mOOSE"
  accents  | "Äiti"         | "aiti"
  combined | "tyttö"        | "tytto\u{308}"
  cyrillic | "Маша"         | "МАША"
  number   | "14"           | "14"
  initial  | "Z"            | "z"
  plural   | "dog"          | "dogs"
  es       | "fox"          | "foxes"
  ies      | "puppies"      | "puppy"
  pictured | "owl🦉"        | "owl"
  singular | "cats"         | "cat"
  ending   | "stitched"     | "stitching"
  finnish  | "poro"         | "poron"
  money    | "50€"          | "50"
  unit     | "32GB"         | "32"
  code     | "6"            | "x6"
  brand    | "LV™"          | "lv"
  dotted   | "Y.W."         | "YW"
  undotted | "KJ"           | "K. J."
  ed       | "dye"          | "dyed"
  doubled  | "ripped"       | "rip"
  ing      | "sew"          | "sewing"
  ves      | "knife"        | "knives"
}

table Gap  | text: Str {
  space    | " "
  comma    | ", "
  hyphen   | "-"
  slash    | "/"
  quote    | "”"
  dash     | "—"
  hard     | "\u{a0}"
  new_line | "\n"
  wide     | "、"
}

test "a question is refused just when it has a key word, however the two are punctuated" (
  written: List<(Key, Gap)>,
  typed: List<(Key, Gap)>,
) {
  detail = written.map(((key, gap)) => "{key.in_detail}{gap.text}").join("")
  question = typed.map(((key, gap)) => "{gap.text}{key.in_question}").join("")
  is_shared = written.any(((key, _)) => typed.any(((other, _)) => other == key))
  items = [gloves_with(["Fur"]), gloves_with(["Velvet", "With the {detail}"])]
  expect (giveaway("Has it{question}?", items) is not none) == is_shared
}

test "each spelling of a key word is caught by itself, either way round" {
  key = each(Key.all)
  expect giveaway("Has it {key.in_question}?", [gloves_with(["With {key.in_detail}"])]) is not none
  expect giveaway("Has it {key.in_detail}?", [gloves_with(["With {key.in_question}"])]) is not none
}

test "a detail made only of small words can't be quoted either" {
  expect giveaway("Does it say to my A?", [gloves_with(["To my A"])]) == "To my A"
}

test "a word that only begins like the kind is still a secret" {
  var book = gloves_with(["A bookmark"])
  book.look.kind = :book
  expect giveaway("Has it a bookmark?", [book]) == "bookmark"
}

test "a draft changes its wording to keep clear of any candidate's detail" {
  fur = gloves_with(["Rabbit fur"])
  expect draft(:inside, [fur]) == "What would we find if we looked inside?"
  expect draft(:inside, [fur, gloves_with(["A coin inside"])]) == "Can you describe its interior?"
  expect draft(:inside, [gloves_with(["Inside", "Interior"])]) == "Could you tell us more?"
  expect draft(:inside, [gloves_with(["Inside", "Interior", "Tell"])]) is none
}

test "a lookalike that's marked with an initial doesn't stop every draft" {
  items = [gloves_with(["Rabbit fur"]), gloves_with(["R"])]
  expect draft(:marking, items) == wordings(:marking)[0]
  expect giveaway("Is there an R on it?", items) == "r"
}

type Letter = Int where 0 <= it < 26

test "initials stop a wording only if they're one of its words" (
  topic: Topic,
  first: Letter,
  second: Letter?,
) {
  letters = "abcdefghijklmnopqrstuvwxyz"
  initials = "{Char(letters[first])}{second.map(it => "{Char(letters[it])}") else ""}"
  for wording in wordings(topic) {
    is_word =
      wording.lower_ascii().replace("?", "").replace(",", "").split(' ').list().has(initials)
    items = [gloves_with([initials.upper_ascii(), "?"])]
    expect (giveaway(wording, items) is not none) == is_word
  }
}

test "a detail that's the usual question itself is never drafted" {
  topic = each(Topic.all)
  usual = wordings(topic)[0]
  expect draft(topic, [gloves_with([usual])]) == wordings(topic)[1]
}

test "a detail that the claimant gave, or was asked about, is passed over" {
  var item = found_gloves("F-1", "401", on(4, "12:00")), loss = lost_gloves("C-1")
  item.details.push(Detail { topic: :damage, text: "Darned thumb" })
  expect detail_to_ask(item, loss, [])?.topic == :marking
  expect detail_to_ask(item, loss, [asked(:marking, "Any pattern?")])?.topic == :damage
  loss.look.description = "They have a red reindeer"
  expect detail_to_ask(item, loss, [])?.topic == :marking
  loss.look.description = "They have a red reindeer, stitched on a cuff"
  expect detail_to_ask(item, loss, [])?.topic == :damage
  item.look.description = "Wool, with a darned thumb"
  expect detail_to_ask(item, loss, []) is none
}

test "a detail that an earlier question gave away is passed over, if it gave all of it" {
  (item, loss) = (found_gloves("F-1", "401", on(4, "12:00")), lost_gloves("C-1"))
  expect detail_to_ask(item, loss, [asked(:extras, "A red one?")])?.topic == :marking
  expect detail_to_ask(item, loss, [asked(:extras, "A red reindeer?")])?.topic == :marking
  expect detail_to_ask(item, loss, [asked(:extras, "A red reindeer, stitched on a cuff?")]) is none
}

test "only the detail that a question touched counts as given away" {
  item = gloves_with(["Rabbit fur", "A coin inside"])
  earlier = [asked(:damage, "Any flaws?"), asked(:extras, "Any coins?")]
  expect item.details.map(detail => given_away(detail, item, earlier)) == [none, some("coin")]
}

test "a reply gets credit for its own words, and none for a question's" {
  item = found_gloves("F-1", "401", on(4, "12:00"))
  earlier = [asked(:extras, "Any REINDEERS?"), asked(:marking, "Is it red?")]
  expect echo(
    item.details[0],
    item,
    lost_gloves("C-1"),
    "A red reindeer, on the cuff",
    asked: earlier,
  ) == Echo { matched: strict.terms_of("cuff"), total: 2 }
}

test "the kind and the color are no secret, in any of their spellings" {
  (kind, color, text) = each(
    (Kind.gloves, Color.grey, "Gray glove"),
    (Kind.scarf, Color.mixed, "Multicolored scarves"),
    (Kind.glasses, Color.red, "Red glass"),
    (Kind.bag, Color.blue, "Blue bags"),
  )
  var item = gloves_with([text])
  (item.look.kind, item.look.color) = (kind, color)
  expect echo(item.details[0], item, lost_gloves("C-1"), text) == Echo { matched: [], total: 0 }
}
