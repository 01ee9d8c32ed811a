import ./examples { found_gloves, lost_gloves, on }

fn gloves_with(texts: [Str]) -> Item {
  details = texts.map(text => Detail { topic: :inside, text })
  Item { ..found_gloves("F-1", "401", on(4, "12:00")), details }
}

test "a question may not use a detail's words, however they're spelled" {
  items = [gloves_with(["A red reindeer stitched on the left glove", "Label says Äiti, size 8"])]
  expect giveaway("Are there REINDEERS on it?", items) == "reindeer"
  expect giveaway("Any stitching?", items) == "stitched"
  expect giveaway("Is it aiti’s?", items) == "aiti"
  expect giveaway("Is it an 8?", items) == "8"
  expect giveaway("What is on the glove?", items) is none
}

test "a detail made only of small words can't be quoted either" {
  expect giveaway("Does it say to my A?", [gloves_with(["To my A"])]) == "To my A"
}

test "a word that only begins like the kind is still a secret" {
  var book = gloves_with(["A bookmark"])
  book.look.kind = :book
  expect giveaway("Has it a bookmark?", [book]) == "bookmark"
}

test "a draft changes its wording to keep clear of any candidate's detail" {
  fur = gloves_with(["Rabbit fur"])
  expect draft(:inside, [fur]) == "What would we find if we looked inside?"
  expect draft(:inside, [fur, gloves_with(["A coin inside"])]) == "Can you describe its interior?"
  expect draft(:inside, [gloves_with(["Inside", "Interior"])]) == "Could you tell us more?"
  expect draft(:inside, [gloves_with(["Inside", "Interior", "Tell"])]) is none
}

test "a detail that's the usual question itself is never drafted" {
  topic = each(Topic.all)
  usual = wordings(topic)[0]
  expect draft(topic, [gloves_with([usual])]) == wordings(topic)[1]
}

test "a detail that the claimant gave, or was asked about, is passed over" {
  var item = found_gloves("F-1", "401", on(4, "12:00")), loss = lost_gloves("C-1")
  item.details.push(Detail { topic: :damage, text: "Darned thumb" })
  expect detail_to_ask(item, loss, [])?.topic == :marking
  expect detail_to_ask(item, loss, [:marking])?.topic == :damage
  loss.look.description = "They have a red reindeer"
  expect detail_to_ask(item, loss, [])?.topic == :damage
  item.look.description = "Wool, with a darned thumb"
  expect detail_to_ask(item, loss, []) is none
}
