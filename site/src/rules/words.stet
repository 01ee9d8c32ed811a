// The words of a description, and whether two descriptions have any in common.
import text_search

// These say nothing about an object.
const filler = """
  a about all also an and any anything are as at be been but by can could did do does for from had
  has have he her his how i if in into is it its like may me my near of on or our over s she so some
  something that the their them there they this to under us very was we were what when where which
  who why will with would you your ei ja jossa se och med en ett
  """

const filler_words: Set<Text> = Set.of(split(filler))

// Two words that begin with this many of the same bytes count as one, as "stitched" and "stitching"
// do. That suits Finnish endings too.
const stem_size = 5

// Letters outside ASCII are kept, but quotes, dashes and unbreakable spaces part words.
fn is_in_word(char: Char) -> Bool {
  match char {
    'a'..='z' | '0'..='9' => true
    '\u{0}'..='\u{bf}' | '\u{2000}'..='\u{206f}' | '\u{fe00}'..='\u{fe0f}' => false
    else => true
  }
}

// A heart or an emoji is a word by itself, so that it doesn't hide the word that it's next to.
fn is_picture(char: Char) -> Bool { char is '\u{2190}'..='\u{2bff}' | '\u{1f000}'..='\u{1faff}' }

// Returns a text's words, in lower case and without accents.
pub fn split(text: Str) -> List<Text> {
  var words = List<Text>(), word = ""
  for char in text_search.fold(text).chars {
    if is_in_word(char) and not is_picture(char) {
      word.push_char(char)
      continue
    }

    if not word.is_empty() { words.push(replace(edit word, "")) }
    if is_picture(char) { words.push("{char}") }
  }

  if not word.is_empty() { words.push(word) }
  words
}

pub fn is_filler(word: Str) -> Bool { filler_words.has(word) }

// Returns the words that say something, each once, apart from those that are `known` already.
pub fn telling(text: Str, known: Str = "") -> List<Text> {
  known_words = split(known)
  var found = List<Text>()
  for word in split(text) {
    if is_filler(word) or has_like(known_words, word) or has_like(found, word) { continue }
    found.push(word)
  }

  found
}

pub fn are_alike(a: Str, b: Str) -> Bool {
  claim if a == b { result }

  (short, long) = if a.size <= b.size { (a, b) } else { (b, a) }
  if short.strip_suffix("y") is some(root) and long.strip_suffix("ies") == root { return true }
  if short.size >= stem_size { return long.bytes.starts_with(short.bytes[..stem_size]) }
  if short.size == stem_size - 1 { return long.starts_with(short) }
  short == long or (short.size == 3 and (long == "{short}s" or long == "{short}es"))
}

pub fn has_like(words: [Text], word: Str) -> Bool { words.any(other => are_alike(other, word)) }

// Returns those of `words` that the text has too.
pub fn found_in(words: [Text], text: Str) -> List<Text> {
  others = split(text)
  words.filter(word => has_like(others, word))
}
