// Questions that only an owner could answer, and the check that keeps them from giving it away.
import text_search
import ./desk { Question }
import ./loose
import ./records { Color, Detail, Item, Kind, Loss, Topic }
import ./spelling
import ./strict { Term, Wording }

// No wording has a hole for a detail to go in. Each topic has a second in other words, in case a
// detail happens to use one of the first's. None says that there's anything to find.
table wordings(topic: Topic) -> [Str; 2] {
  :screen  => ["What would we see if we woke its screen?", "What appears when it is switched on?"]
  :marking => [
    "Is there any lettering, picture or pattern on it? If so, what and where?",
    "Does anything decorate or personalize it?",
  ]
  :damage  => [
    "What condition is it in? Please mention any flaws, and where they are.",
    "Has anything happened to it since you got it?",
  ]
  :inside  => ["What would we find if we looked inside?", "Can you describe its interior?"]
  :extras  => ["Is anything attached to it? If so, what?", "Have you added anything to it?"]
  :other   => ["What sets it apart from others like it?", "How would you recognize it?"]
}

const last_resort = "Could you tell us more?"

// The claimant knows what kind of thing they lost, so "glove" is no secret.
fn is_secret_word(word: Str, item: Item) -> Bool {
  noun = item.look.kind.noun
  not spelling.is_filler(word) and word != noun and noun.strip_suffix("s") != word
}

// Returns the words of a detail that a question mustn't use.
fn secret_words(detail: Detail, item: Item) -> List<Text> {
  loose.words_of(detail.text).filter(word => is_secret_word(word, item))
}

// A detail such as "To my A" has no secret word, so its whole text is looked for too.
fn quotes(question: Str, asked: [Text], detail: Detail) -> Bool {
  text_search.contains(question, detail.text)
    and (not is_slight(detail) or loose.words_of(detail.text).any(word => asked.has(word)))
}

// An initial or two, or a "?", is inside almost any question, so it counts only as a whole word.
fn is_slight(detail: Detail) -> Bool {
  claim if result { text_search.fold(detail.text).size <= 2 }

  folded = text_search.fold(detail.text)
  folded.size <= 2 and folded.bytes.all(byte => byte is 'a'..='z' | '?' | '.' | ',')
}

// Returns something that the question would give away about one of the items.
pub fn giveaway(question: Str, items: [Item]) -> Text? {
  claim if result is none {
    every item in items { keeps_secrets(question, item) }
  }

  // A question is refused only for something that it really shares with a detail.
  claim if result is some(secret) {
    any item in items {
      any detail in item.details {
        (secret == detail.text and text_search.contains(question, secret))
          or (loose.words_of(detail.text).has(secret)
            and loose.has_similar(loose.words_of(question), secret))
          or is_spelled_out(secret, Wording(question), detail)
      }
    }
  }

  (asked, wording) = (loose.words_of(question), Wording(question))
  for i, item in items {
    // Without these invariants, only the longer search finds the proof.
    invariant every done in items[..i] { keeps_secrets(question, done) }

    for j, detail in item.details {
      invariant every done in item.details[..j] { keeps_secret(question, done, item) }

      if hint(question, asked, wording, detail, item) is some(secret) { return secret }
    }
  }

  none
}

// `asked` and `wording` are the question, as it's read for words and for terms.
fn hint(question: Str, asked: [Text], wording: Wording, detail: Detail, item: Item) -> Text? {
  claim if result is none
      and asked == loose.words_of(question)
      and wording.terms == strict.said_by(question) {
    keeps_secret(question, detail, item)
  }

  if secret_words(detail, item).first_where(word => loose.has_similar(asked, word)) is some(word) {
    return word
  }

  if spelled_out(wording, detail) is some(secret) { return secret }
  if quotes(question, asked, detail) { detail.text } else { none }
}

// Returns a detail's number, one of that number's groups or its initials, if a question has them.
fn spelled_out(wording: Wording, detail: Detail) -> Text? {
  claim if result is none { has_no_number_or_initials(wording.terms, detail) }
  claim if result is some(secret) { is_spelled_out(secret, wording, detail) }

  for term in strict.terms_of(detail.text) {
    if term.form != :word and wording.shows(term) { return term.label() }
  }

  loose.words_of(detail.text).first_where(group => wording.has_digits(group))
}

spec fn has_no_number_or_initials(asked: [Term], detail: Detail) -> Bool {
  opaque

  every term in strict.terms_of(detail.text) { term.form == :word or not asked.has(term) }
}

spec fn is_spelled_out(secret: Str, wording: Wording, detail: Detail) -> Bool {
  opaque

  (loose.words_of(detail.text).has(secret) and wording.has_digits(secret))
    or any term in strict.terms_of(detail.text) {
      term.form != :word and secret == term.label() and wording.shows(term)
    }
}

pub spec fn keeps_secrets(question: Str, item: Item) -> Bool {
  every detail in item.details { keeps_secret(question, detail, item) }
}

// The question has neither the detail's text, nor its numbers or initials, nor any word of it but
// filler and the item's own kind. A text of one or two letters may be inside a longer word.
spec fn keeps_secret(question: Str, detail: Detail, item: Item) -> Bool {
  opaque

  noun = item.look.kind.noun
  is_inside_a_word = text_search.fold(detail.text).size <= 2
    and every word in loose.words_of(detail.text) { not loose.words_of(question).has(word) }
  (is_inside_a_word or not text_search.contains(question, detail.text))
    and has_no_number_or_initials(strict.said_by(question), detail)
    and every word in loose.words_of(detail.text) {
      not loose.words_of(question).has(word)
        or spelling.is_filler(word)
        or noun == word
        or noun == word + "s"
    }
}

// Returns something of a detail that a question has given away. That happens if its item came in,
// or a record was corrected, after the question went out.
pub fn given_away(detail: Detail, item: Item, asked: [Question]) -> Text? {
  claim if result is none {
    every question in asked { keeps_secret(question.text, detail, item) }
  }

  for question in asked {
    text = question.text
    if hint(text, loose.words_of(text), Wording(text), detail, item) is some(secret) {
      return secret
    }
  }

  none
}

// Drafts a question on a topic. It's checked against all the items that could be the claimant's,
// since a hint about one lookalike would help them to claim that one instead.
pub fn draft(topic: Topic, items: [Item]) -> Text? {
  // Whatever the details are, a draft is one of the topic's fixed wordings.
  claim if result is some(question) {
    question == wordings(topic)[0] or question == wordings(topic)[1] or question == last_resort
  }

  claim if result is some(question) {
    every item in items { keeps_secrets(question, item) }
  }

  // There's a draft unless every wording would be refused.
  claim if result is none {
    giveaway(wordings(topic)[0], items) is not none
      and giveaway(wordings(topic)[1], items) is not none
      and giveaway(last_resort, items) is not none
  }

  [first, second] = wordings(topic)
  for wording in [first, second, last_resort] {
    if giveaway(wording, items) is none { return wording }
  }

  none
}

// How much of a detail someone's words cover.
pub data Echo { matched: List<Term>, total: Size, contradicts: Bool = false }

// Anyone can see an item, or repeat what they were asked, so those words are left out.
pub fn echo(detail: Detail, item: Item, loss: Loss, said: Str, asked: [Question] = []) -> Echo {
  claim every term in result.matched {
    every question in asked { not strict.said_by(question.text).has(term) }
  }

  claim every term in result.matched {
    not strict.said_by(item.look.description).has(term)
      and not (term.form == :word and term.text == item.look.color.name)
      and not (term.form == :word and term.text == loss.look.color.name)
  }

  // A number gets credit only for the very same digits.
  claim every term in result.matched { term.form != :number or strict.said_by(said).has(term) }

  Saying(said, loss, asked).echo(Clue(detail, item))
}

// A detail and its item's look, split once to compare with many sayings.
pub type Clue {
  pub readonly topic: Topic,
  pub readonly terms: List<Term>,
  seen: List<Term>,
  kind: Kind,
  color: Color,
}

pub fn Clue.new(detail: Detail, item: Item) -> Clue {
  Clue {
    topic: detail.topic,
    terms: strict.terms_of(detail.text).filter(term => is_key_word(term, item)),
    seen: strict.said_by(item.look.description),
    kind: item.look.kind,
    color: item.look.color,
  }
}

fn is_key_word(term: Term, item: Item) -> Bool {
  term.form != :word or not (spelling.is_filler(term.text) or item.look.kind.is_called(term.text))
}

// Something that a claimant said, and the questions before it, split once to compare with many
// details. `color` is the claim's.
pub type Saying { pub readonly text: Text, said: List<Term>, asked: List<Wording>, color: Color }

pub fn Saying.new(text: Str, loss: Loss, asked: [Question]) -> Saying {
  Saying {
    text,
    said: strict.said_by(text),
    asked: asked.map(it => Wording(it.text)),
    color: loss.look.color,
  }
}

pub fn Saying.has(self, term: Term) -> Bool { strict.has_match(@said, term) }

pub fn Saying.echo(self, clue: Clue) -> Echo {
  claim every term in result.matched {
    not @is_obvious(term, clue)
      and not clue.seen.has(term)
      and (every question in @asked { not question.terms.has(term) })
      and (term.form != :number or @said.has(term))
  }

  secrets = strict.distinct_terms(clue.terms.filter(term => {
    not @is_obvious(term, clue)
      and not @is_among(clue.seen, term, clue)
      and not @asked.any(question => question.shows(term))
  }))

  Echo {
    matched: secrets.filter(term => @is_among(@said, term, clue)),
    total: secrets.size,
    contradicts: @contradicts(clue, :number) or @contradicts(clue, :initials),
  }
}

// Only the very names of the kind and the two colors are obvious, and not "BlackBerry".
fn Saying.is_obvious(self, term: Term, clue: Clue) -> Bool {
  term.form == :word
    and (clue.kind.is_called(term.text)
      or clue.color.is_called(term.text)
      or @color.is_called(term.text))
}

// Nor does "black" stand for "BlackBerry", if it's obvious.
fn Saying.is_among(self, others: [Term], term: Term, clue: Clue) -> Bool {
  claim if others.has(term) and not @is_obvious(term, clue) { result }
  claim if result and term.form == :number { others.has(term) }

  others.any(other => other.matches(term) and not @is_obvious(other, clue))
}

fn Saying.contradicts(self, clue: Clue, sort: strict.Form) -> Bool {
  own = clue.terms.filter(term => term.form == sort and term.is_identifying())
  not own.is_empty()
    and @said.any(term => term.form == sort and term.is_identifying())
    and not own.any(term => @has(term))
}

// People rarely use the clerk's words, so half of them is a lot.
pub fn Echo.is_strong(self) -> Bool {
  not @contradicts and not @matched.is_empty() and 2 * @matched.size >= @total
}

// Asking proves nothing if each key word is a color, or is in a description or an earlier question.
// A detail that has none is still asked about, for the clerk to judge.
pub fn is_disclosed(detail: Detail, item: Item, loss: Loss, asked: [Question]) -> Bool {
  described = echo(detail, item, loss, loss.look.description, asked: asked)
  not Clue(detail, item).terms.is_empty() and described.matched.size == described.total
}

// Returns the first undisclosed detail whose topic the claimant hasn't been asked about.
pub fn detail_to_ask(item: Item, loss: Loss, asked: [Question]) -> Detail? {
  claim if result is some(detail) {
    item.details.has(detail) and not is_disclosed(detail, item, loss, asked)
  }

  item.details.first_where(detail => {
    not asked.any(it => it.topic == detail.topic) and not is_disclosed(detail, item, loss, asked)
  })
}
