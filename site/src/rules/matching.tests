// Draws details and what's said of them, and follows each through the queue.
import unicode
import ./dates { nov }
import ./desk { Desk, Question }
import ./example_desks { marked_desk }
import ./examples { black_gloves }
import ./further
import ./giveaways
import ./questions
import ./queue
import ./records { Color, Kind, Look }
import ./replies

data Judgment { matched: Size, total: Size, vouches: Bool }

// F-2 has the marking, and comes second unless it's lifted. F-3 has it too, and is a near miss.
fn desk_with(marking: Str, lost: Look, found: Look) -> Desk {
  var desk = marked_desk(["Zigzag", marking, marking], lost: lost, found: found)
  var late = copy desk.items["F-3"]
  late.found = nov(20, "09:00")
  desk.put_item(late)
  desk
}

// Whether the pair is lifted, the near miss is shown as a lead, and it's counted as one.
fn effects(desk: Desk) -> List<Bool> {
  case = queue.cases(desk)[0]
  is_lead = further.near_misses(desk, case.loss)[0].is_lead()
  [case.pairs[0].item.id == "F-2", is_lead, case.lead_count == 1]
}

// Being green, lifting a pair and making a lead go together, in a reply or in a description.
fn judge(
  marking: Str,
  said: Str,
  lost: Look = black_gloves(),
  found: Look = black_gloves(),
) -> Judgment {
  var desk = desk_with(marking, lost, found)
  desk.ask("C-1", :marking, "Anything else?")
  desk.record_reply("C-1", :marking, said)
  item = desk.items["F-2"]
  echo = replies.echo(item.details[0], item, desk.losses["C-1"], said)
  described = desk_with(marking, Look { ..lost, description: said }, found)
  expect effects(desk) + effects(described) == List.filled(6, echo.is_strong())
  Judgment { matched: echo.matched.size, total: echo.total, vouches: echo.is_strong() }
}

fn is_refused(marking: Str, question: Str) -> Bool {
  giveaways.giveaway(question, marked_desk([marking]).items.values()) is not none
}

table Joint | text: Str {
  tight     | ""
  space     | " "
  hyphen    | "-"
  hard      | "\u{a0}"
  thin      | "\u{202f}"
  dash      | "–"
  both      | " - "
}

// With just two digits, two numbers are often the same or nearly so.
type Digit = Int where 0 <= it <= 1
type Digits = List<Digit> where it.size <= 8

fn grouped(digits: Str, joints: [Joint]) -> Text {
  var text = ""
  for i, digit in digits.bytes {
    if i > 0 { text += (joints.get(i - 1) else Joint.tight).text }
    text.push(digit)
  }

  text
}

// Two numbers that begin alike, as the IMEIs of one model do.
fn numbers(start: Digits, first_end: Digits, second_end: Digits) -> (Text, Text) {
  write = (start + first_end, start + second_end)
  ("4{write.0.map(it => "{it}").join("")}", "4{write.1.map(it => "{it}").join("")}")
}

test "a number matches just the same digits, and two long ones that differ vouch for nothing" (
  start: Digits,
  first_end: Digits,
  second_end: Digits,
  written: List<Joint>,
  typed: List<Joint>,
) {
  (recorded, other) = numbers(start, first_end, second_end)
  said = each(recorded, other)
  is_same = said == recorded
  expect judge("Moose, IMEI {grouped(recorded, written)}", "IMEI {grouped(said, typed)}, a moose")
    == Judgment {
      matched: if is_same { 3 } else { 2 },
      total: 3,
      vouches: is_same or recorded.size < 5 or said.size < 5,
    }
}

test "no question has a detail's number, however either is grouped and whatever is beside it" (
  digits: Digits,
  written: List<Joint>,
  typed: List<Joint>,
) {
  number = numbers(digits, [], []).0
  (before, after) = each(("", ""), ("no.", "x"), ("358 ", ""), ("", " 2 times"))
  expect is_refused(
    "Tel {grouped(number, written)}",
    "Is it {before}{grouped(number, typed)}{after}?",
  )
}

// A letter takes one, two, three or four bytes. No word of these is filler, or has an ending.
table Alphabet | letters: Str {
  latin        | "kl"
  greek        | "κλ"
  cyrillic     | "кл"
  georgian     | "კლ"
  gothic       | "𐌺𐌻"
}

fn spelled(alphabet: Alphabet, places: [Digit]) -> Text {
  letters = alphabet.letters.chars.list()
  places.map(place => "{letters[place]}").join("")
}

test "two words match if they share five first letters, or one is the other's first four" (
  start: Digits,
  first_end: Digits,
  second_end: Digits,
) {
  (first, second) = (start + [0] + first_end, start + [0] + second_end)
  length = min(min(first.size, second.size), 5)
  is_alike = first == second or (length >= 4 and first[..length] == second[..length])
  alphabet = each(Alphabet.all)
  expect judge(spelled(alphabet, first), spelled(alphabet, second)).vouches == is_alike
}

test "a question that only begins like a detail's word or number is refused all the same" {
  (marking, question) = each(("Мария", "Is it Матвей?"), ("0401234567", "Is it 0401299999?"))
  expect is_refused(marking, question)
}

test "descriptions that only begin alike pair two kinds all the same" {
  (lost, found) = each(("Матвей", "Мария"), ("0401299999", "0401234567"), ("040 999", "040 123"))
  other = Look { kind: :other, color: :black, description: found }
  desk = marked_desk(["Zigzag"], lost: black_gloves(description: lost), found: other)
  expect queue.cases(desk)[0].pairs.size == 1
}

// All but the last two are filler, and many pairs of them are too.
table Letter | capital: Str {
  a          | "A"
  s          | "S"
  i          | "I"
  t          | "T"
  cyrillic   | "Ж"
}

type Initials = List<Letter> where 2 <= it.size <= 5

// The last two are only for two letters.
type Form = dotted | lower_case | no_last_dot | dots_and_spaces | together | apart

fn written_as(form: Form, letters: Initials) -> Text {
  capitals = letters.map(letter => letter.capital)
  match form {
    :together if letters.size == 2 => capitals.join("")
    :apart if letters.size == 2 => capitals.join(" ")
    :lower_case => unicode.lower("{capitals.join(".")}.")
    :no_last_dot => capitals.join(".")
    :dots_and_spaces => "{capitals.join(". ")}."
    else => "{capitals.join(".")}."
  }
}

test "initials are one key word however they're written, and other initials vouch for nothing" (
  recorded: Initials,
  other: Initials,
  written: Form,
  typed: Form,
) {
  said = each(recorded, other)
  is_same = said == recorded
  marking = "Moose and {written_as(written, recorded)} in silver"
  expect judge(marking, "A silver moose. It’s {written_as(typed, said)} on them")
    == Judgment { matched: if is_same { 3 } else { 2 }, total: 3, vouches: is_same }
}

test "no question has a detail's initials, however either is written and whatever is beside them" (
  letters: Initials,
  written: Form,
  typed: Form,
) {
  (before, after) = each(("", ""), ("“", "’s”"), ("B ", " C"), ("b.", ".c."))
  marking = "Marked {written_as(written, letters)} in silver"
  expect is_refused(marking, "Has it {before}{written_as(typed, letters)}{after}?")
}

test "a plain word isn't initials" {
  (letters, word) =
    each(([Letter.a, :s], "as"), ([Letter.i, :t], "It"), ([Letter.s, :a], "that’s a"))
  marking = "Marked {written_as(each(Form.all), letters)}"
  expect judge(marking, "{word} new") == Judgment { matched: 0, total: 2, vouches: false }
  expect judge(marking, "{word} marked") == Judgment { matched: 1, total: 2, vouches: true }
  expect not is_refused(marking, "{word} new?")
}

test "capitals still match a word or a letter, unless that's an everyday word" {
  (marking, said, vouches) = each(
    ("XL", "xl", true),
    ("xl", "XL", true),
    ("J.R.R.", "JRR", true),
    ("Letter K", "A K on the cuff", true),
    ("Size L", "XL", false),
    ("N.O.", "No idea", false),
  )
  expect judge(marking, said).vouches == vouches
}

test "one number or set of initials in common is enough, but neither makes up for the other" {
  (said, vouches) = each(
    ("Moose, P.R. or M.K., 55555 or 12345", true),
    ("Moose, A.S., M.K., 1234", true),
    ("Moose, A.S., M.K., 55555", false),
    ("Moose, P.R., 12345, 67890", false),
  )
  expect judge("Moose, A.S. M.K., 12345, 67890", said).vouches == vouches
}

// No two of these are alike, and the last is no key word.
type Word = black | grey | wool | moose | heart | gloves
type Words = List<Word> where it.size <= 4

// Either could be mistaken for the other.
type Shade = black | grey

fn phrase(all: [Word]) -> Text { all.map(word => word.name).join(" and ") }

fn gloves(shade: Shade, description: Words) -> Look {
  color = if shade == :black { Color.black } else { :grey }
  Look { kind: :gloves, color, description: phrase(description) }
}

fn key_words(detail: Words) -> List<Word> {
  Word.all.filter(it => detail.has(it) and it != :gloves)
}

fn is_color(word: Word, lost: Shade, found: Shade) -> Bool {
  word.name == lost.name or word.name == found.name
}

test "a detail is asked about unless every one of its key words has been told" (
  detail: Words,
  lost: Shade,
  found: Shade,
  claimed: Words,
  seen: Words,
  hinted: Words,
) {
  desk =
    marked_desk(["A {phrase(detail)}"], lost: gloves(lost, claimed), found: gloves(found, seen))
  asked = [Question { loss: "C-1", topic: :extras, text: "Any {phrase(hinted)}?" }]
  is_told = not key_words(detail).is_empty() and key_words(detail).all(word => {
    (claimed + seen + hinted).has(word) or is_color(word, lost, found)
  })

  expect (questions.detail_to_ask(desk.items["F-1"], desk.losses["C-1"], asked) is none) == is_told
}

test "only what can't be seen on an item counts in a reply, but no question may use either" (
  detail: Words,
  lost: Shade,
  found: Shade,
  seen: Words,
  said: Words,
) {
  secrets = key_words(detail).filter(word => not seen.has(word) and not is_color(word, lost, found))
  matched = secrets.count(word => said.has(word))
  (claim_look, item_look) = (gloves(lost, []), gloves(found, seen))
  expect judge("A {phrase(detail)}", phrase(said), lost: claim_look, found: item_look) == Judgment {
    matched,
    total: secrets.size,
    vouches: matched > 0 and 2 * matched >= secrets.size,
  }

  items = marked_desk(["A {phrase(detail)}"], found: item_look).items.values()
  for word in key_words(detail) {
    expect giveaways.giveaway("Any {word.name}?", items) == word.name
  }
}

test "a word that only begins like a color or the kind is still a secret" {
  (kind, secret) =
    each((Kind.phone, "BlackBerry"), (Kind.gloves, "greyhound"), (Kind.book, "bookmark"))
  obvious = "Black or grey {kind.noun}"
  lost = Look { kind, color: :grey, description: obvious }
  found = Look { ..lost, color: :black }
  marking = "Grey and black {secret}"
  desk = marked_desk([marking], lost: lost, found: found)
  expect questions.detail_to_ask(desk.items["F-1"], desk.losses["C-1"], []) is not none
  for (said, matched) in [(obvious, 0), (secret, 1)] {
    expect judge(marking, said, lost: lost, found: found)
      == Judgment { matched, total: 1, vouches: matched == 1 }
  }
}
