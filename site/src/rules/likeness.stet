// What two looks have in common, in words. Colors don't count, since they're compared apart.
import ./loose
import ./records { Look }
import ./strict { Term }

// All that a thing is called. Its kind says nothing if it's "other", or if both are of that kind.
fn names(look: Look, other: Look) -> Text {
  noun = if look.kind is :other or look.kind == other.kind { "" } else { look.kind.noun }
  "{noun} {look.description}"
}

// Returns the words that can pair an "other" with a named kind. Missing one could cost an owner
// their item, so they're read loosely, and only the two colors' own labels are left out. A word
// that just begins like one stays, as "BlackBerry" does.
pub fn pairing_words(a: Look, b: Look) -> List<Text> {
  colors = loose.words_of("{a.color.label} {b.color.label}")
  own = loose.words_of(names(a, b)).filter(word => not colors.has(word))
  others = loose.words_of(names(b, a)).filter(word => not colors.has(word))
  loose.meaningful_words(own).filter(word => loose.has_similar(others, word))
}

// Returns the terms that are marked in both descriptions, and move a pair up. That vouches for the
// pair, so they're read strictly, and the colors are left out under any of their names.
pub fn shared_terms(a: Look, b: Look) -> List<Term> {
  others = terms_beyond_colors(b, a)
  shared = terms_beyond_colors(a, b).filter(term => strict.has_match(others, term))
  if shared.is_empty() or a.kind != b.kind { return strict.distinct_terms(shared) }
  strict.distinct_terms(shared, known: strict.terms_of("{a.title()} {b.title()}"))
}

fn terms_beyond_colors(look: Look, other: Look) -> List<Term> {
  strict.terms_of(names(look, other))
    .filter(term => not look.color.is_called(term.text) and not other.color.is_called(term.text))
}
