import ./examples { black_gloves }

test "a word in common is found whatever its capitals and its ending" {
  other = Look { kind: :other, color: :black, description: "REINDEERS, in red!" }
  expect pairing_words(black_gloves(description: "Red reindeer cuff"), other) == ["red", "reindeer"]
}

test "another spelling of a color pairs two kinds, but doesn't move the pair up" {
  lost = Look { kind: :toy, color: :grey, description: "Gray rabbit" }
  found = Look { kind: :other, color: :grey, description: "Gray thermos" }
  expect pairing_words(lost, found) == ["gray"] and shared_terms(lost, found).is_empty()
}
