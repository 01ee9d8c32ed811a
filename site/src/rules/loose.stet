// The loose reading of a text, for where it's safer to see a likeness than to miss one. A likeness
// here pairs an item of another kind, or refuses a question. strict.stet has the other reading.
import text_search
import ./spelling {
  CharClass, class_of, is_filler, is_plural, is_usual_ending, most_initials, stem_size,
}

// Returns a text's words, in lower case and without accents. This doesn't decide what's initials,
// as the strict reading does. It keeps every guess, so "Y.W." gives "yw" as well as "y" and "w".
pub fn words_of(text: Str) -> List<Text> {
  var words = List<Text>(), initials = ""
  for piece in text_search.fold(text).split('.') {
    for i, word in plain_words(piece) {
      words.push(word)
      is_initial = word.char_count() == 1 and word.chars.all(char => class_of(char) == :letter)
      if i > 0 or not is_initial { initials.clear() }
      if is_initial { initials.add(word) }
      if 1 < initials.char_count() <= most_initials { words.push(initials) }
    }
  }

  words
}

fn plain_words(folded: Str) -> List<Text> {
  var words = List<Text>(), word = "", previous = CharClass.gap
  for char in folded.chars {
    class = class_of(char)
    if (class != previous or class == :sign) and not word.is_empty() {
      words.push(replace(edit word, ""))
    }

    if class != :gap { word.push_char(char) }
    previous = class
  }

  if not word.is_empty() { words.push(word) }
  words
}

// Returns the words that say something, each once.
pub fn meaningful_words(words: [Text]) -> List<Text> {
  var found = List<Text>()
  for word in words {
    if is_filler(word) or has_similar(found, word) { continue }
    found.push(word)
  }

  found
}

// This counts bytes, so in most alphabets two or three letters in common are enough.
pub fn are_similar(a: Str, b: Str) -> Bool {
  claim if a == b { result }

  (short, long) = if a.size <= b.size { (a, b) } else { (b, a) }

  // Most words part at their first letter, and counting the leads compares a great many.
  if short.size > 2 and short[0] != long[0] { return false }
  if is_plural(short, long) { return true }
  if short.size >= stem_size { return long.bytes.starts_with(short.bytes[..stem_size]) }
  if short.size == stem_size - 1 { return long.starts_with(short) }
  short == long
    or (short.size == 3
      and long.strip_prefix(short) is some(ending)
      and is_usual_ending(short, ending))
}

pub fn has_similar(words: [Text], word: Str) -> Bool {
  words.any(other => are_similar(other, word))
}
