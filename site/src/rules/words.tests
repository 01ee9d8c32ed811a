import ./records { Color }

expect split("“Äiti’s” size-8 mitten, 2019 🧤")
  == ["aiti", "s", "size", "8", "mitten", "2019", "🧤"]

expect split(each("", " … ")).is_empty()

expect telling("A red reindeer on the left, in red") == ["red", "reindeer", "left"]

test "endings don't hide a word, and a short word isn't found inside a longer one" {
  expect are_alike("stitched", "stitching") and are_alike("poron", "poro")
  expect are_alike("key", "keys") and are_alike("k", "k")
  expect not are_alike("red", "reduce") and not are_alike("k", "keys")
  expect not are_alike("strap", "stripe")
}

test "a plural doesn't hide a word" {
  (one, many) = each(("fox", "foxes"), ("fly", "flies"), ("baby", "babies"), ("puppy", "puppies"))
  expect are_alike(one, many) and are_alike(many, one)
}

expect split("Mom♥ I❤️NY dog🐕🐕") == ["mom", "♥", "i", "❤", "ny", "dog", "🐕", "🐕"]

expect split("By J.R.R. on a B. 32GB")
  == ["by", "j", "r", "jr", "r", "jrr", "on", "a", "b", "32", "gb"]

expect split("x.".repeat(1000)).sum(word => word.size) == 1000 + 2 + 3 + 4 + 5

expect found_in(["red", "reindeer", "cuff"], "REINDEERS, in red!") == ["red", "reindeer"]

test "being alike goes both ways" (a: Text, b: Text) { expect are_alike(a, b) == are_alike(b, a) }

test "no color, side or number is filler" {
  telling_words = Color.all.map(it => it.name).join(" ") + " left right front back one two 0 7 14"
  expect split(telling_words).filter(word => is_filler(word)).is_empty()
}
