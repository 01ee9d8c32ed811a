// A text's words, compared loosely, for pairing two kinds and for checking a question.
import text_search
import unicode

// These say nothing about an object.
const filler = """
  a about all also an and any anything are as at be been but by can could did do does for from had
  has have he her his how i if in into is it its like may me my near of on or our over s she so some
  something that the their them there they this to under us very was we were what when where which
  who why will with would you your ei ja jossa se och med en ett
  """

const filler_words: Set<Text> = Set.of(split(filler))

// Two words that begin with this many of the same bytes count as one, as "stitched" and "stitching"
// do. That suits Finnish endings too.
pub const stem_size = 5

// Each initial adds a word that has all those before it, which mustn't go on for a whole text.
pub const most_initials = 5

// A word is all letters or all digits, so "32GB" doesn't hide its 32. A sign, such as a heart or a
// €, is a word by itself.
pub type Sort = letter | digit | sign | gap

pub fn sort_of(char: Char) -> Sort {
  match char {
    'a'..='z' => :letter
    '0'..='9' => :digit
    '\u{0}'..='\u{bf}' | '\u{2000}'..='\u{206f}' | '\u{fe00}'..='\u{fe0f}' => :gap
    else => if unicode.is_word_char(char) {
      :letter
    } else if unicode.category(char).label.starts_with("P") or char.is_space() {
      :gap
    } else {
      :sign
    }
  }
}

// Returns a text's words, in lower case and without accents. "Y.W." gives "yw" as well as its two.
pub fn split(text: Str) -> List<Text> {
  var words = List<Text>(), initials = ""
  for piece in text_search.fold(text).split('.') {
    for i, word in plain_words(piece) {
      words.push(word)
      is_initial = word.char_count() == 1 and word.chars.all(char => sort_of(char) == :letter)
      if i > 0 or not is_initial { initials.clear() }
      if is_initial { initials.add(word) }
      if 1 < initials.char_count() <= most_initials { words.push(initials) }
    }
  }

  words
}

fn plain_words(folded: Str) -> List<Text> {
  var words = List<Text>(), word = "", previous = Sort.gap
  for char in folded.chars {
    sort = sort_of(char)
    if (sort != previous or sort == :sign) and not word.is_empty() {
      words.push(replace(edit word, ""))
    }

    if sort != :gap { word.push_char(char) }
    previous = sort
  }

  if not word.is_empty() { words.push(word) }
  words
}

pub fn is_filler(word: Str) -> Bool { filler_words.has(word) }

// Returns the words that say something, each once.
pub fn telling(text: Str) -> List<Text> {
  var found = List<Text>()
  for word in split(text) {
    if is_filler(word) or has_like(found, word) { continue }
    found.push(word)
  }

  found
}

pub fn are_alike(a: Str, b: Str) -> Bool {
  claim if a == b { result }

  (short, long) = if a.size <= b.size { (a, b) } else { (b, a) }

  // Most words part at their first letter, and counting the leads compares a great many.
  if short.size > 2 and short[0] != long[0] { return false }
  if is_plural(short, long) { return true }
  if short.size >= stem_size { return long.bytes.starts_with(short.bytes[..stem_size]) }
  if short.size == stem_size - 1 { return long.starts_with(short) }
  short == long
    or (short.size == 3 and long.strip_prefix(short) is some(ending) and suits(short, ending))
}

// These plurals change the end of a word, and don't just add to it.
pub fn is_plural(one: Str, many: Str) -> Bool {
  (one.strip_suffix("y") is some(root) and many.strip_suffix("ies") == root)
    or (many.strip_suffix("ves") is some(root) and (one == "{root}f" or one == "{root}fe"))
}

// A word of three letters begins too many others, so it's known only by its usual endings.
pub fn suits(word: Str, ending: Str) -> Bool {
  last = word.bytes[word.size - 1..]
  ending is "s" | "es" | "ed" | "ing"
    or (ending == "d" and last == "e".bytes)
    or (ending.bytes.strip_prefix(last) is some(rest)
      and (rest == "ed".bytes or rest == "ing".bytes))
}

pub fn has_like(words: [Text], word: Str) -> Bool { words.any(other => are_alike(other, word)) }

// Returns those of `words` that the text has too.
pub fn found_in(words: [Text], text: Str) -> List<Text> {
  others = split(text)
  words.filter(word => has_like(others, word))
}
