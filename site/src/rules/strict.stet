// The strict reading of a text, for where it's safer to miss a likeness than to see one. A match
// here vouches for a claimant. loose.stet has the other reading.
//
// It cuts a text into terms, each of which is a word, a whole number or a set of initials.
import text_search
import unicode
import ./loose
import ./spelling { CharClass }

pub type Form = word | number | initials

// `text` is in lower case and without accents, and has just the letters or digits.
pub data Term { form: Form, text: Text }

// A shorter number is as likely to be a size or a year as to tell one thing from another.
const identifying_digits = 5

// Like filler, these are far likelier to be meant as words than as initials in lower case.
const everyday_words: List<Text> = ["am", "go", "hi", "no", "oh", "ok", "up"]

// A word such as "xl" or "JRR" is like the initials that it spells.
pub fn Term.matches(self, other: Term) -> Bool {
  claim if self == other { result }
  claim if result and (@form == :number or other.form == :number) { self == other }

  match (@form, other.form) {
    (:word, :word) => share_a_stem(@text, other.text)
    (:word, :initials) | (:initials, :word) =>
      @text == other.text and not spelling.is_filler(@text) and not everyday_words.has(@text)
    else => self == other
  }
}

// Whether a different one means a different thing.
pub fn Term.is_identifying(self) -> Bool {
  @form == :initials or (@form == :number and @text.size >= identifying_digits)
}

pub fn Term.label(self) -> Text {
  if @form == :initials {
    unicode.upper(@text).chars.map(char => "{char}.").join("")
  } else {
    @text
  }
}

// This narrows loose.are_similar, which counts bytes, and so takes too little of most alphabets.
fn share_a_stem(a: Str, b: Str) -> Bool {
  claim if a == b { result }

  if a == b { return true }
  if not loose.are_similar(a, b) { return false }
  (short, long) = if a.char_count() <= b.char_count() { (a, b) } else { (b, a) }
  letters = short.chars.list()
  if spelling.is_plural(short, long) { return true }
  if letters.size >= spelling.stem_size {
    return long.chars.list()[..spelling.stem_size] == letters[..spelling.stem_size]
  }

  ending = long.strip_prefix(short) else return false
  letters.size == spelling.stem_size - 1
    or (letters.size == 3 and spelling.is_usual_ending(short, ending))
}

// A run of letters, a run of digits or one sign. `text` is folded, and so is the gap `after` it.
// The rest are of the text as it was written.
data Piece {
  class: CharClass,
  start: Size,
  end: Size,
  text: Text = "",
  after: Text = "",
  length: Size = 0,
  is_capitals: Bool = true,
}

fn pieces_of(text: Str) -> List<Piece> {
  var pieces = List<Piece>(), piece = Piece { class: :gap, start: 0, end: 0 }
  for (at, char) in unicode.char_indices(text) {
    folded = fold(char)
    class = spelling.class_of(folded.chars.first() else continue)
    if class != piece.class or class == :sign {
      // A sign sets a word off, as a space does.
      if class == :sign { piece.after = " " }
      add_piece(edit pieces, replace(edit piece, Piece { class, start: at, end: at }), at)
      if class == :sign { piece.after = " " }
    }

    piece.text.add(folded)
    piece.length += 1
    piece.is_capitals = piece.is_capitals and unicode.is_upper(char)
  }

  piece.after = "\n"
  add_piece(edit pieces, piece, text.size)
  pieces
}

// Every decision reads the whole shelf again, and most of that is ASCII.
const folded_ascii: List<Text> = List.filled_by(128, code => text_search.fold("{Char(u8(code))}"))

fn fold(char: Char) -> Text { folded_ascii.get(Int(char)) else text_search.fold("{char}") }

fn add_piece(edit pieces: List<Piece>, take piece: Piece, end: Size) {
  if piece.class != :gap {
    pieces.push(Piece { ..piece, end })
  } else if not pieces.is_empty() {
    pieces[pieces.size - 1].after = piece.text
  }
}

fn Piece.is_letter(self) -> Bool { @class == :letter and @length == 1 }

// A line break isn't one of these, since a list of numbers has one to a line.
fn is_space(char: Char) -> Bool { char == '\t' or unicode.category(char).label == "Zs" }

fn is_space_or_hyphen(char: Char) -> Bool { is_space(char) or unicode.category(char).label == "Pd" }

// Returns how many pieces, from the first, each go on from the one before.
fn count_joined(pieces: [Piece], is_joined: fn(Size) -> Bool) -> Size {
  var count = 1
  while count < pieces.size and is_joined(count) { count += 1 }
  count
}

fn count_groups(pieces: [Piece]) -> Size {
  count_joined(
    pieces,
    i => pieces[i].class == :digit and pieces[i - 1].after.chars.all(is_space_or_hyphen),
  )
}

// "A.S" and "A. S." are joined, but not the letters that a full stop parts in "Size M. A star".
fn are_dotted(first: Piece, second: Piece) -> Bool {
  rest = first.after.strip_prefix(".") else return false
  goes_on = second.after is "" | "'" | "-" | " "
  second.is_letter() and rest.chars.all(is_space_or_hyphen) and (rest.is_empty() or not goes_on)
}

fn begins_dotted(pieces: [Piece]) -> Bool { pieces.size > 1 and are_dotted(pieces[0], pieces[1]) }

// After a space, letters with none between them are other initials, as in "A.S. M.K.".
fn count_dotted(pieces: [Piece]) -> Size {
  count_joined(pieces, i => {
    is_tighter = pieces[i - 1].after.has(' ') and not pieces[i].after.has(' ')
    are_dotted(pieces[i - 1], pieces[i]) and not (is_tighter and begins_dotted(pieces[i..]))
  })
}

// The second letter in "A T-shirt" or "A J.R.R. book" belongs with what follows it.
fn count_capitals(pieces: [Piece]) -> Size {
  count_joined(pieces, i => {
    (first, second) = (pieces[i - 1], pieces[i])
    is_taken = second.after is "" | "-" or begins_dotted(pieces[i..])
    first.is_capitals
      and second.is_capitals
      and second.is_letter()
      and first.after.chars.all(is_space)
      and not is_taken
  })
}

// Returns how many pieces belong with the one at `at`, itself included, and what they are.
fn read_at(pieces: [Piece], at: Size) -> (Size, Form) {
  (first, rest) = (pieces[at], pieces[at..])
  if first.class == :digit { return (count_groups(rest), :number) }

  // The letters that end "32GB" or "it's" don't stand alone.
  if first.class != :letter or (at > 0 and pieces[at - 1].after is "" | "'") { return (1, :word) }
  if first.length == 2 and first.is_capitals and first.after != "" { return (1, :initials) }
  if first.length > 1 { return (1, :word) }

  dotted = count_dotted(rest)
  if dotted > 1 {
    return (dotted, if dotted <= spelling.most_initials { :initials } else { :word })
  }

  capitals = count_capitals(rest)
  (capitals, if capitals == 2 { :initials } else { :word })
}

// A term, and where it is in the text.
data Place { term: Term, start: Size, end: Size }

fn place_of(form: Form, pieces: [Piece]) -> Place {
  term = Term { form, text: pieces.map(piece => piece.text).join("") }
  Place { term, start: pieces[0].start, end: pieces[pieces.size - 1].end }
}

fn places_of(pieces: [Piece]) -> List<Place> {
  var places = List<Place>(), at = 0
  while at < pieces.size {
    (count, form) = read_at(pieces, at)
    if form == :word {
      for i in at..at + count { places.push(place_of(:word, pieces[i..i + 1])) }
    } else {
      places.push(place_of(form, pieces[at..at + count]))
    }

    at += count
  }

  places
}

// "A K on the cuff" has the initials A.K., but may well mean the one letter.
fn letters_of(pieces: [Piece]) -> List<Place> {
  pieces.filter(piece => piece.is_letter()).map(piece => place_of(:word, [piece]))
}

pub fn terms_of(text: Str) -> List<Term> { places_of(pieces_of(text)).map(it => it.term) }

// Returns all that a text may be taken to say.
pub fn said_by(text: Str) -> List<Term> {
  pieces = pieces_of(text)
  (places_of(pieces) + letters_of(pieces)).map(it => it.term)
}

pub fn has_match(terms: [Term], term: Term) -> Bool { terms.any(other => other.matches(term)) }

// Returns the terms that say something, each once, apart from those that are `known` already.
pub fn distinct_terms(terms: [Term], known: [Term] = []) -> List<Term> {
  claim every term in result { terms.has(term) }

  var found = List<Term>()
  for term in terms {
    is_filler = term.form == :word and spelling.is_filler(term.text)
    if not (is_filler or has_match(known, term) or has_match(found, term)) { found.push(term) }
  }

  found
}

// A question, read once to look for many terms in it.
pub type Wording { pub readonly terms: List<Term>, pieces: List<Piece> }

pub fn Wording.new(text: Str) -> Wording {
  Wording { terms: said_by(text), pieces: pieces_of(text) }
}

// Whether someone could read the term off it, even from among other numbers or letters.
pub fn Wording.shows(self, term: Term) -> Bool {
  claim if @terms.has(term) { result }

  has_match(@terms, term) or match term.form {
    :word => false
    :number => @has_digits(term.text)
    :initials => spells(@pieces, term.text, i => {
      is_by_dot =
        @pieces[i].after.starts_with(".") or (i > 0 and @pieces[i - 1].after.starts_with("."))
      @pieces[i].is_capitals or (@pieces[i].is_letter() and is_by_dot)
    })
  }
}

pub fn Wording.has_digits(self, digits: Str) -> Bool {
  spells(@pieces, digits, i => @pieces[i].class == :digit)
}

// Whether some pieces in a row make up exactly this text. `fits` is asked about each one's
// position.
fn spells(pieces: [Piece], text: Str, fits: fn(Size) -> Bool) -> Bool {
  for first in 0..pieces.size {
    var rest = text
    for i in first..pieces.size {
      rest = rest.strip_prefix(pieces[i].text) else break
      if not fits(i) { break }
      if rest.is_empty() { return true }
    }
  }

  false
}

pub data Stretch { text: Text, is_marked: Bool }

// Cuts up a text to mark some of its terms. A mark reaches to the nearest spaces, but never covers
// a number or initials that don't match.
pub fn mark(text: Str, marked: [Term]) -> List<Stretch> {
  if marked.is_empty() { return [Stretch { text, is_marked: false }] }
  var cuts: List<Size> = [0, text.size], is_matched = List.filled(text.size, false)
  pieces = pieces_of(text)
  for place in places_of(pieces) + letters_of(pieces) {
    if has_match(marked, place.term) {
      is_matched[place.start..place.end].fill(true)
    } else if place.term.form != :word {
      cuts.extend([place.start, place.end])
    }
  }

  for at, byte in text.bytes {
    if byte == ' ' { cuts.extend([at, at + 1]) }
  }

  cuts = Set.of(cuts).keys().sorted()
  List.filled_by(cuts.size - 1, i => {
    (start, end) = (cuts[i], cuts[i + 1])
    is_marked = text[start] != ' ' and is_matched[start..end].has(true)
    Stretch { text: text.slice(start, end) else panic("each cut is between characters"), is_marked }
  })
}
