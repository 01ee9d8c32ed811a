import ./dates { on }
import ./examples { asked, found_gloves, gloves_with, lost_gloves }

test "a draft changes its wording to keep clear of any candidate's detail" {
  fur = gloves_with(["Rabbit fur"])
  expect draft(:inside, [fur]) == "What would we find if we looked inside?"
  expect draft(:inside, [fur, gloves_with(["A coin inside"])]) == "Can you describe its interior?"
  expect draft(:inside, [gloves_with(["Inside", "Interior"])]) == "Could you tell us more?"
  expect draft(:inside, [gloves_with(["Inside", "Interior", "Tell"])]) is none
}

test "a lookalike that's marked with an initial doesn't stop every draft" {
  items = [gloves_with(["Rabbit fur"]), gloves_with(["R"])]
  expect draft(:marking, items) == wordings(:marking)[0]
  expect giveaway("Is there an R on it?", items) == "r"
}

type Letter = Int where 0 <= it < 26

test "initials stop a wording only if they're one of its words" (
  topic: Topic,
  first: Letter,
  second: Letter?,
) {
  letters = "abcdefghijklmnopqrstuvwxyz"
  initials = "{Char(letters[first])}{second.map(it => "{Char(letters[it])}") else ""}"
  for wording in wordings(topic) {
    is_word =
      wording.lower_ascii().replace("?", "").replace(",", "").split(' ').list().has(initials)
    items = [gloves_with([initials.upper_ascii(), "?"])]
    expect (giveaway(wording, items) is not none) == is_word
  }
}

test "a detail that's the usual question itself is never drafted" {
  topic = each(Topic.all)
  usual = wordings(topic)[0]
  expect draft(topic, [gloves_with([usual])]) == wordings(topic)[1]
}

test "a detail that the claimant gave, or was asked about, is passed over" {
  var item = found_gloves("F-1", "401", on(4, "12:00")), loss = lost_gloves("C-1")
  item.details.push(Detail { topic: :damage, text: "Darned thumb" })
  expect detail_to_ask(item, loss, [])?.topic == :marking
  expect detail_to_ask(item, loss, [asked(:marking, "Any pattern?")])?.topic == :damage
  loss.look.description = "They have a red reindeer"
  expect detail_to_ask(item, loss, [])?.topic == :marking
  loss.look.description = "They have a red reindeer, stitched on a cuff"
  expect detail_to_ask(item, loss, [])?.topic == :damage
  item.look.description = "Wool, with a darned thumb"
  expect detail_to_ask(item, loss, []) is none
}

test "a detail that an earlier question gave away is passed over, if it gave all of it" {
  (item, loss) = (found_gloves("F-1", "401", on(4, "12:00")), lost_gloves("C-1"))
  expect detail_to_ask(item, loss, [asked(:extras, "A red one?")])?.topic == :marking
  expect detail_to_ask(item, loss, [asked(:extras, "A red reindeer?")])?.topic == :marking
  expect detail_to_ask(item, loss, [asked(:extras, "A red reindeer, stitched on a cuff?")]) is none
}
