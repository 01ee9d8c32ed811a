expect words_of("“Äiti’s” size-8 mitten, 2019 🧤")
  == ["aiti", "s", "size", "8", "mitten", "2019", "🧤"]

expect words_of(each("", " … ")).is_empty()

expect meaningful_words(words_of("A red reindeer on the left, in red"))
  == ["red", "reindeer", "left"]

test "endings don't hide a word, and a short word isn't found inside a longer one" {
  expect are_similar("stitched", "stitching") and are_similar("poron", "poro")
  expect are_similar("key", "keys") and are_similar("k", "k")
  expect not are_similar("red", "reduce") and not are_similar("k", "keys")
  expect not are_similar("strap", "stripe")
}

test "a plural doesn't hide a word" {
  (one, many) = each(("fox", "foxes"), ("fly", "flies"), ("baby", "babies"), ("puppy", "puppies"))
  expect are_similar(one, many) and are_similar(many, one)
}

expect words_of("Mom♥ I❤️NY dog🐕🐕") == ["mom", "♥", "i", "❤", "ny", "dog", "🐕", "🐕"]

expect words_of("By J.R.R. on a B. 32GB")
  == ["by", "j", "r", "jr", "r", "jrr", "on", "a", "b", "32", "gb"]

expect words_of("x.".repeat(1000)).sum(word => word.size) == 1000 + 2 + 3 + 4 + 5

test "being alike goes both ways" (a: Text, b: Text) {
  expect are_similar(a, b) == are_similar(b, a)
}
