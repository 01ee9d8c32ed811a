import test_tabs { css, open_tab, role }
import ../helpers { open_desk }
import ../rules/dates { january, on }
import ../rules/example_desks { small_desk }
import ../rules/examples { found_gloves, lost_gloves }

with test_tabs

const usual = "Is there any lettering, picture or pattern on it? If so, what and where?"

test "asking copies the draft, and the reply brings up the item that it describes" {
  tab = open_desk(small_desk())
  expect tab.texts(css(".detail")) == ["A red reindeer stitched on the cuff"]
  expect tab.value("Question to ask") == usual
  tab.click("Ask")
  expect tab.copied() == usual
  expect tab.texts(css("aside h2")) == ["To review", "Waiting for a reply"]
  expect tab.texts(css("[aria-label=Queue] .count")) == ["1"]
  expect tab.is_disabled("Save reply") and not tab.is_visible("Get a made-up reply")
  tab.type("Their reply", "Snowflakes, I think")
  tab.click("Save reply")
  expect tab.is_visible("Found · F-2") and tab.is_visible("After that reply, F-2 is the likeliest.")
  expect tab.is_visible("The reply has 1 of its 2 key words.")
  expect tab.texts(css(".verdict mark")) == ["snowflake", "Snowflakes,"]
  tab.click("Next pair")
  expect tab.is_visible("The reply has 0 of its 4 key words.")
  expect tab.is_visible("There’s nothing more to ask about this item.")
}

test "a reworded question can't hint at this item, or at its lookalike" {
  (question, word) = each(("Any REINDEERS?", "reindeer"), ("Is it snowflakes?", "snowflake"))
  tab = open_desk(small_desk())
  tab.type("Question to ask", question)
  expect tab.texts(role(:alert)).has("“{word}” would give a detail away.")
  expect tab.is_disabled("Ask")
  tab.type("Question to ask", " ")
  expect tab.is_disabled("Ask")
  tab.type("Question to ask", "Any animals?")
  tab.click("Ask")
  expect tab.texts(css(".asked")) == ["Any animals?"]
}

test "a question can't hint at a rejected item, which may be reconsidered" {
  tab = open_desk(small_desk())
  tab.click("Reject")
  expect tab.is_visible("Found · F-2")
  tab.type("Question to ask", "Is there a red reindeer on it?")
  expect tab.texts(role(:alert)).has("“red” would give a detail away.")
  expect tab.is_disabled("Ask")
}

test "a draft keeps clear of an item that's promised to someone else" {
  var desk = small_desk(), item = found_gloves("F-1", "401", on(4, "09:15"))
  item.details[0].text = "A zigzag pattern"
  desk.put_item(item)
  desk.confirm("C-2", "F-1", january(8))
  expect open_desk(desk).value("Question to ask") == "Does anything decorate or personalize it?"
}

test "a correction that an earlier question gives away is flagged, and its words don't count" {
  tab = open_desk(small_desk())
  tab.type("Question to ask", "Is there a blue moose on it?")
  tab.click("Ask")
  expect tab.count(css(".secret .danger")) == 0
  tab.click("Correct F-1")
  tab.type("Marking", "A blue moose in sequins")
  tab.click("Save")
  expect tab.texts(css(".secret small"))
    == ["An earlier question gave away “blue”. Its words don’t count in a reply."]
  tab.type("Their reply", "Yes, a blue moose")
  tab.click("Save reply")
  expect tab.is_visible("Found · F-1") and tab.is_visible("The reply has 0 of its 1 key word.")
  expect tab.count(css(".verdict mark")) == 0
}

test "a half-typed reply outlasts a look at another pair" {
  tab = open_desk(small_desk())
  tab.click("Ask")
  tab.type("Their reply", "There's a little")
  tab.click("Next pair")
  expect tab.value("Their reply") == "There's a little"
}

test "a reworded question outlasts a look at another pair" {
  tab = open_desk(small_desk())
  tab.type("Question to ask", "Onko niissä kuviota?")
  tab.click("Next pair")
  tab.click("Previous pair")
  expect tab.value("Question to ask") == "Onko niissä kuviota?"
}

type Detour = other_pair | other_claim | other_screen | correction

test "what's typed to or from a claimant outlasts any detour, and isn't shown for another" {
  field = each("Question to ask", "Their reply")
  tab = open_desk(small_desk())
  if field == "Their reply" { tab.click("Ask") }
  tab.type(field, "Hyvää päivää")
  match each(Detour.all) {
    :other_pair => tab.click("Next pair")
    :other_claim => {
      tab.click("Open Bo’s claim")
      expect tab.value("Question to ask") == usual
      tab.click("Open Aino’s claim")
    }
    :other_screen => for screen in ["Trams", "Queue"] { tab.click(screen) }
    :correction => {
      tab.click("Correct F-1")
      tab.type("Marking", "A zigzag pattern")
      tab.click("Save")
    }
  }

  expect tab.value(field) == "Hyvää päivää"
}

test "a detail that the claim already gives isn't asked about" {
  var desk = small_desk(), loss = lost_gloves("C-1")
  loss.look.description = "With a red reindeer stitched on one cuff"
  desk.put_loss(loss)
  tab = open_desk(desk)
  expect tab.is_visible("Already in a description, so it won’t be asked.")
  expect not tab.is_visible("Ask")
}

test "an item with no detail says so" {
  var desk = small_desk(), item = found_gloves("F-1", "401", on(4, "09:15"))
  item.details.clear()
  desk.put_item(item)
  expect open_desk(desk).is_visible("No identifying detail was recorded for this item.")
}

test "a made-up claimant can answer for herself" {
  tab = open_tab("/")
  tab.click("Ask")
  tab.click("Get a made-up reply")
  expect tab.texts(css(".replied"))
    == ["My grandmother stitched a little red reindeer under one cuff."]
  expect tab.is_visible("The reply has 4 of its 5 key words.")
}
