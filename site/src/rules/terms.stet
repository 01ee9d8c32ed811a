// A text's words and whole numbers, for judging how much of a detail someone knows.
//
// words.stet compares loosely, which errs toward pairing an item and toward refusing a question. A
// match here vouches for a claimant, so it's stricter.
import text_search
import unicode
import ./words

pub type Sort = word | number

// `text` is in lower case and without accents, and a number's is just its digits.
pub data Term { sort: Sort, text: Text }

// A shorter number is as likely to be a size or a year as to tell one thing from another.
const identifying_digits = 5

pub fn Term.is_like(self, other: Term) -> Bool {
  claim if self == other { result }
  claim if result and @sort == :number { self == other }

  if @sort == :word and other.sort == :word { are_alike(@text, other.text) } else { self == other }
}

// Whether a different one means a different thing.
pub fn Term.is_identifying(self) -> Bool { @sort == :number and @text.size >= identifying_digits }

// This narrows words.are_alike, which counts bytes, and so takes too little of most alphabets.
fn are_alike(a: Str, b: Str) -> Bool {
  claim if a == b { result }

  if a == b { return true }
  if not words.are_alike(a, b) { return false }
  (short, long) = if a.char_count() <= b.char_count() { (a, b) } else { (b, a) }
  letters = short.chars.list()
  if words.is_plural(short, long) { return true }
  if letters.size >= words.stem_size {
    return long.chars.list()[..words.stem_size] == letters[..words.stem_size]
  }

  ending = long.strip_prefix(short) else return false
  letters.size == words.stem_size - 1 or (letters.size == 3 and words.suits(short, ending))
}

// A run of letters, a run of digits or one sign, and where it is in the text as that was written.
data Piece { sort: words.Sort, text: Text, start: Size, end: Size }

fn pieces_of(text: Str) -> List<Piece> {
  var pieces = List<Piece>(), piece = Piece { sort: :gap, text: "", start: 0, end: 0 }
  for (at, written) in unicode.char_indices(text) {
    for char in text_search.fold("{written}").chars {
      sort = words.sort_of(char)
      if sort != piece.sort or sort == :sign {
        done = replace(edit piece, Piece { sort, text: "", start: at, end: at })
        if done.sort != :gap { pieces.push(Piece { ..done, end: at }) }
      }

      piece.text.push_char(char)
    }
  }

  if piece.sort != :gap { pieces.push(Piece { ..piece, end: text.size }) }
  pieces
}

// A line break isn't one of these, since a list of numbers has one to a line.
fn is_space_or_hyphen(char: Char) -> Bool {
  char is ' ' | '\t' | '\u{2212}' or unicode.category(char).label is "Zs" | "Pd"
}

fn part(text: Str, start: Size, end: Size) -> Str {
  text.slice(start, end) else panic("a piece begins and ends between characters")
}

fn gap(text: Str, before: Piece, after: Piece) -> Str { part(text, before.end, after.start) }

// Returns how many of these pieces, from the first, are the groups of one number.
fn count_groups(text: Str, pieces: [Piece]) -> Size {
  for i in 1..pieces.size {
    is_joined = gap(text, pieces[i - 1], pieces[i]).chars.all(is_space_or_hyphen)
    if pieces[i].sort != :digit or not is_joined { return i }
  }

  pieces.size
}

// A term, and where it is in the text.
data Place { term: Term, start: Size, end: Size }

fn places_of(text: Str, pieces: [Piece]) -> List<Place> {
  var places = List<Place>(), at = 0
  while at < pieces.size {
    rest = pieces[at..]
    (sort, count) = if rest[0].sort == :digit {
      (Sort.number, count_groups(text, rest))
    } else {
      (Sort.word, 1)
    }

    term = Term { sort, text: rest[..count].map(it => it.text).join("") }
    places.push(Place { term, start: rest[0].start, end: rest[count - 1].end })
    at += count
  }

  places
}

pub fn split(text: Str) -> List<Term> { places_of(text, pieces_of(text)).map(it => it.term) }

pub fn has_like(terms: [Term], term: Term) -> Bool { terms.any(other => other.is_like(term)) }

// Returns the terms that say something, each once, apart from those that are `known` already.
pub fn telling(terms: [Term], known: [Term] = []) -> List<Term> {
  var found = List<Term>()
  for term in terms {
    is_filler = term.sort == :word and words.is_filler(term.text)
    if not (is_filler or has_like(known, term) or has_like(found, term)) { found.push(term) }
  }

  found
}

// A question, read once to look for many terms in it.
pub type Wording { pub readonly terms: List<Term>, pieces: List<Piece> }

pub fn Wording.new(text: Str) -> Wording { Wording { terms: split(text), pieces: pieces_of(text) } }

// Whether someone could read the term off it, even from among other numbers.
pub fn Wording.shows(self, term: Term) -> Bool {
  claim if @terms.has(term) { result }

  has_like(@terms, term) or (term.sort == :number and @has_digits(term.text))
}

pub fn Wording.has_digits(self, digits: Str) -> Bool {
  spells(@pieces, digits, piece => piece.sort == :digit)
}

// Whether some pieces in a row that each fit make up exactly this text.
fn spells(pieces: [Piece], text: Str, fits: fn(Piece) -> Bool) -> Bool {
  for first in 0..pieces.size {
    var rest = text
    for piece in pieces[first..] {
      if not fits(piece) { break }
      rest = rest.strip_prefix(piece.text) else break
      if rest.is_empty() { return true }
    }
  }

  false
}

pub data Stretch { text: Text, is_marked: Bool }

// Cuts up a text to mark some of its terms. A mark reaches to the nearest spaces, but never covers
// a number that doesn't match.
pub fn mark(text: Str, marked: [Term]) -> List<Stretch> {
  if marked.is_empty() { return [Stretch { text, is_marked: false }] }
  var cuts: List<Size> = [0, text.size], matches = List<Place>()
  for place in places_of(text, pieces_of(text)) {
    if has_like(marked, place.term) {
      matches.push(place)
    } else if place.term.sort != :word {
      cuts.extend([place.start, place.end])
    }
  }

  for at, byte in text.bytes {
    if byte == ' ' { cuts.extend([at, at + 1]) }
  }

  cuts = Set.of(cuts).keys().sorted()
  List.filled_by(cuts.size - 1, i => {
    (start, end) = (cuts[i], cuts[i + 1])
    is_marked = text[start] != ' ' and matches.any(it => it.start < end and start < it.end)
    Stretch { text: part(text, start, end), is_marked }
  })
}
