import ./dates { on }
import ./examples { asked, found_gloves, gloves_with, lost_gloves }

test "a reply gets credit for its own words, and none for a question's" {
  item = found_gloves("F-1", "401", on(4, "12:00"))
  earlier = [asked(:extras, "Any REINDEERS?"), asked(:marking, "Is it red?")]
  expect echo(
    item.details[0],
    item,
    lost_gloves("C-1"),
    "A red reindeer, on the cuff",
    asked: earlier,
  ) == Echo { matched: strict.terms_of("cuff"), total: 2 }
}

test "the kind and the color are no secret, in any of their spellings" {
  (kind, color, text) = each(
    (Kind.gloves, Color.grey, "Gray glove"),
    (Kind.scarf, Color.mixed, "Multicolored scarves"),
    (Kind.glasses, Color.red, "Red glass"),
    (Kind.bag, Color.blue, "Blue bags"),
  )
  var item = gloves_with([text])
  (item.look.kind, item.look.color) = (kind, color)
  expect echo(item.details[0], item, lost_gloves("C-1"), text) == Echo { matched: [], total: 0 }
}
