fn texts(text: Str) -> List<Text> { terms_of(text).map(term => term.text) }

expect texts("“Äiti’s” size-8 tytto\u{308}, 32GB 🧤🧤")
  == ["aiti", "s", "size", "8", "tytto", "32", "gb", "🧤", "🧤"]

expect texts(each("", " … ")).is_empty()

test "only spaces and hyphens join a number's groups" {
  expect texts("Tel 040 - 123\u{a0}45–67, ０５０ 1") == ["tel", "0401234567", "0501"]
  expect texts("12.5.2019, 14/6\n70 a 8") == ["12", "5", "2019", "14", "6", "70", "a", "8"]
}

expect distinct_terms(
  terms_of("A red reindeer on the left glove, in red"),
  known: terms_of("gloves"),
) == terms_of("red reindeer left")

test "plain English words are alike just as they are for pairing" (a: Text, b: Text, start: Text) {
  (first, second) = (start + a, start + b)
  if (first + second).bytes.all(byte => byte < 128) {
    expect share_a_stem(first, second) == loose.are_similar(first, second)
  }
}

test "an ending doesn't hide a word" {
  (one, other) = each(("fly", "flies"), ("knife", "knives"), ("rip", "ripped"), ("лиса", "лисами"))
  expect share_a_stem(one, other) and share_a_stem(other, one)
}

// Puts brackets around what's marked.
fn marked_in(text: Str, marked: Str) -> Text {
  mark(text, terms_of(marked))
    .map(it => if it.is_marked { "[{it.text}]" } else { it.text })
    .join("")
}

test marked_in {
  "Red reindeers, two", "reindeer"      => "Red [reindeers,] two"
  "Tel 040 123-4567.", "0401234567"     => "Tel [040] [123-4567.]"
  "040 123 4567", "123"                 => "040 123 4567"
  "IMEI:356938035643809", "IMEI 356938" => "[IMEI:]356938035643809"
  "", "moose"                           => ""
}

test "marking a text loses none of it" (text: Text, marked: Text) {
  expect mark(text, terms_of(marked + text.first_bytes(4))).map(it => it.text).join("") == text
}

fn initials_in(text: Str) -> Text {
  terms_of(text).filter(term => term.form == :initials).map(term => term.label()).join(" ")
}

test initials_in {
  "A.S., a.s, A. S. or A. S?"     => "A.S. A.S. A.S. A.S."
  "AS, A S, AS’s, AS-logo, ♥AS♥"  => "A.S. A.S. A.S. A.S. A.S."
  "Ä.Ö. J.-P. А.С."               => "A.O. J.P. А.С."
  "Size M. A.S. M.K., J.R. R."    => "A.S. M.K. J.R.R."
  "a.b.c.d.e."                    => "A.B.C.D.E."
  "A.S. I wrote it. M. K. A star" => "A.S. M.K."
  "A J.R.R. book, it’s M K"       => "J.R.R. M.K."
  "as As a s A, S ASK A S K"      => ""
  "a.b.c.d.e.f.g."                => ""
  "Size M. A star"                => ""
  "A T-shirt, A B14, 32GB, AB123" => ""
  "I’LL, I’M A fan"               => ""
}

test "a very long text is read and marked" {
  (piece, count) = each(("moose ", 20_000), ("1 ", 1), ("x.", 20_000), ("A ", 20_000))
  text = piece.repeat(20_000)
  expect terms_of(text).size == count
  expect mark(text, terms_of(text)[..1]).any(it => it.is_marked)
}
