// The check that keeps a question from giving a detail away. It errs toward refusing, so it reads
// words loosely. But that reading cuts up a number and passes over initials that spell filler, so
// the strict one is used as well, only to find those two.
import text_search
import ./desk { Question }
import ./loose
import ./records { Detail, Item }
import ./spelling
import ./strict { Term, Wording }

// A question, read once in both ways to check it against many details.
type Reading { text: Str, words: List<Text>, wording: Wording }

fn Reading.new(text: Str) -> Reading {
  Reading { text, words: loose.words_of(text), wording: Wording(text) }
}

// The claimant knows what kind of thing they lost, so "glove" is no secret. This lets off less than
// Kind.is_called, which replies.stet uses: "scarves" may tell that there are two. A word that's
// wrongly kept secret only has the clerk reword, where one that's wrongly credited would vouch.
fn is_secret_word(word: Str, item: Item) -> Bool {
  noun = item.look.kind.noun
  not spelling.is_filler(word) and word != noun and noun.strip_suffix("s") != word
}

// Returns the words of a detail that a question mustn't use.
fn secret_words(detail: Detail, item: Item) -> List<Text> {
  loose.words_of(detail.text).filter(word => is_secret_word(word, item))
}

// A detail such as "To my A" has no secret word, so its whole text is looked for too.
fn Reading.quotes(self, detail: Detail) -> Bool {
  text_search.contains(@text, detail.text)
    and (not is_slight(detail) or loose.words_of(detail.text).any(word => @words.has(word)))
}

// An initial or two, or a "?", is inside almost any question, so it counts only as a whole word.
fn is_slight(detail: Detail) -> Bool {
  claim if result { text_search.fold(detail.text).size <= 2 }

  folded = text_search.fold(detail.text)
  folded.size <= 2 and folded.bytes.all(byte => byte is 'a'..='z' | '?' | '.' | ',')
}

// Returns something that the question would give away about one of the items.
pub fn giveaway(question: Str, items: [Item]) -> Text? {
  claim if result is none {
    every item in items { keeps_secrets(question, item) }
  }

  // A question is refused only for something that it really shares with a detail.
  claim if result is some(secret) {
    any item in items {
      any detail in item.details {
        (secret == detail.text and text_search.contains(question, secret))
          or (loose.words_of(detail.text).has(secret)
            and loose.has_similar(loose.words_of(question), secret))
          or is_spelled_out(secret, Wording(question), detail)
      }
    }
  }

  reading = Reading(question)
  for i, item in items {
    // Without these invariants, only the longer search finds the proof.
    invariant every done in items[..i] { keeps_secrets(question, done) }

    for j, detail in item.details {
      invariant every done in item.details[..j] { keeps_secret(question, done, item) }

      if reading.hint(detail, item) is some(secret) { return secret }
    }
  }

  none
}

// Returns something that the question would give away of one detail.
fn Reading.hint(self, detail: Detail, item: Item) -> Text? {
  // As a claim on the type, this would have all the desk's proofs assume that both readings return.
  spec is_as_read = @words == loose.words_of(@text) and @wording.terms == strict.said_by(@text)
  claim if result is none and is_as_read { keeps_secret(@text, detail, item) }

  secrets = secret_words(detail, item)
  if secrets.first_where(word => loose.has_similar(@words, word)) is some(word) { return word }
  if spelled_out(@wording, detail) is some(secret) { return secret }
  if @quotes(detail) { detail.text } else { none }
}

// Returns a detail's number, one of that number's groups or its initials, if a question has them.
fn spelled_out(wording: Wording, detail: Detail) -> Text? {
  claim if result is none { has_no_number_or_initials(wording.terms, detail) }
  claim if result is some(secret) { is_spelled_out(secret, wording, detail) }

  for term in strict.terms_of(detail.text) {
    if term.form != :word and wording.shows(term) { return term.label() }
  }

  loose.words_of(detail.text).first_where(group => wording.has_digits(group))
}

spec fn has_no_number_or_initials(asked: [Term], detail: Detail) -> Bool {
  opaque

  every term in strict.terms_of(detail.text) { term.form == :word or not asked.has(term) }
}

spec fn is_spelled_out(secret: Str, wording: Wording, detail: Detail) -> Bool {
  opaque

  (loose.words_of(detail.text).has(secret) and wording.has_digits(secret))
    or any term in strict.terms_of(detail.text) {
      term.form != :word and secret == term.label() and wording.shows(term)
    }
}

pub spec fn keeps_secrets(question: Str, item: Item) -> Bool {
  every detail in item.details { keeps_secret(question, detail, item) }
}

// The question has neither the detail's text, nor its numbers or initials, nor any word of it but
// filler and the item's own kind. A text of one or two letters may be inside a longer word.
spec fn keeps_secret(question: Str, detail: Detail, item: Item) -> Bool {
  opaque

  noun = item.look.kind.noun
  is_inside_a_word = text_search.fold(detail.text).size <= 2
    and every word in loose.words_of(detail.text) { not loose.words_of(question).has(word) }
  (is_inside_a_word or not text_search.contains(question, detail.text))
    and has_no_number_or_initials(strict.said_by(question), detail)
    and every word in loose.words_of(detail.text) {
      not loose.words_of(question).has(word)
        or spelling.is_filler(word)
        or noun == word
        or noun == word + "s"
    }
}

// Returns something of a detail that a question has given away. That happens if its item came in,
// or a record was corrected, after the question went out.
pub fn given_away(detail: Detail, item: Item, asked: [Question]) -> Text? {
  claim if result is none {
    every question in asked { keeps_secret(question.text, detail, item) }
  }

  for question in asked {
    if Reading(question.text).hint(detail, item) is some(secret) { return secret }
  }

  none
}
