// What loose.stet and strict.stet, the two ways of reading a text, both know about spelling.
import unicode

// These say nothing about an object.
const filler = """
  a about all also an and any anything are as at be been but by can could did do does for from had
  has have he her his how i if in into is it its like may me my near of on or our over s she so some
  something that the their them there they this to under us very was we were what when where which
  who why will with would you your ei ja jossa se och med en ett
  """

const filler_words: Set<Text> = Set.of(filler.words().list().map(word => Text(word)))

pub fn is_filler(word: Str) -> Bool { filler_words.has(word) }

// Two words whose first five are the same count as one, as "stitched" and "stitching" do. That
// suits Finnish endings too. loose.stet counts bytes, and strict.stet letters.
pub const stem_size = 5

// A longer row of dotted letters is nobody's initials.
pub const most_initials = 5

// A word is all letters or all digits, so "32GB" doesn't hide its 32. A sign, such as a heart or a
// €, is a word by itself.
pub type CharClass = letter | digit | sign | gap

pub fn class_of(char: Char) -> CharClass {
  match char {
    'a'..='z' => :letter
    '0'..='9' => :digit
    '\u{0}'..='\u{bf}' | '\u{2000}'..='\u{206f}' | '\u{fe00}'..='\u{fe0f}' => :gap
    else => if unicode.is_word_char(char) {
      :letter
    } else if unicode.category(char).label.starts_with("P") or char.is_space() {
      :gap
    } else {
      :sign
    }
  }
}

// These plurals change the end of a word, and don't just add to it.
pub fn is_plural(one: Str, many: Str) -> Bool {
  (one.strip_suffix("y") is some(root) and many.strip_suffix("ies") == root)
    or (many.strip_suffix("ves") is some(root) and (one == "{root}f" or one == "{root}fe"))
}

// A word of three letters begins too many others, so it's known only by its usual endings.
pub fn is_usual_ending(word: Str, ending: Str) -> Bool {
  last = word.bytes[word.size - 1..]
  ending is "s" | "es" | "ed" | "ing"
    or (ending == "d" and last == "e".bytes)
    or (ending.bytes.strip_prefix(last) is some(rest)
      and (rest == "ed".bytes or rest == "ing".bytes))
}
