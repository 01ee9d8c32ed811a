// Questions that only an owner could answer, and the check that keeps them from giving it away.
import text_search
import ./desk { Question }
import ./records { Detail, Item, Loss, Topic }
import ./words

// No wording has a hole for a detail to go in. Each topic has a second in other words, in case a
// detail happens to use one of the first's. None says that there's anything to find.
table wordings(topic: Topic) -> [Str; 2] {
  :screen  => ["What would we see if we woke its screen?", "What appears when it is switched on?"]
  :marking => [
    "Is there any lettering, picture or pattern on it? If so, what and where?",
    "Does anything decorate or personalize it?",
  ]
  :damage  => [
    "What condition is it in? Please mention any flaws, and where they are.",
    "Has anything happened to it since you got it?",
  ]
  :inside  => ["What would we find if we looked inside?", "Can you describe its interior?"]
  :extras  => ["Is anything attached to it? If so, what?", "Have you added anything to it?"]
  :other   => ["What sets it apart from others like it?", "How would you recognize it?"]
}

const last_resort = "Could you tell us more?"

// The claimant knows what kind of thing they lost, so "glove" is no secret.
fn is_secret_word(word: Str, item: Item) -> Bool {
  noun = item.look.kind.noun
  not words.is_filler(word) and word != noun and noun.strip_suffix("s") != word
}

// Returns the words of a detail that a question mustn't use.
fn secret_words(detail: Detail, item: Item) -> List<Text> {
  words.split(detail.text).filter(word => is_secret_word(word, item))
}

// A detail such as "To my A" has no secret word, so its whole text is looked for too.
fn quotes(question: Str, asked: [Text], detail: Detail) -> Bool {
  text_search.contains(question, detail.text)
    and (not is_slight(detail) or words.split(detail.text).any(word => asked.has(word)))
}

// An initial or two, or a "?", is inside almost any question, so it counts only as a whole word.
fn is_slight(detail: Detail) -> Bool {
  claim if result { text_search.fold(detail.text).size <= 2 }

  folded = text_search.fold(detail.text)
  folded.size <= 2 and folded.bytes.all(byte => byte is 'a'..='z' | '?' | '.' | ',')
}

// Returns something that the question would give away about one of the items.
pub fn giveaway(question: Str, items: [Item]) -> Text? {
  claim if result is none {
    every item in items { keeps_secrets(question, item) }
  }

  // A question is refused only for something that it really shares with a detail.
  claim if result is some(secret) {
    any item in items {
      any detail in item.details {
        (secret == detail.text and text_search.contains(question, secret))
          or (words.split(detail.text).has(secret)
            and words.has_like(words.split(question), secret))
      }
    }
  }

  asked = words.split(question)
  for item in items {
    for detail in item.details {
      if hint(question, asked, detail, item) is some(secret) { return secret }
    }
  }

  none
}

// `asked` is the question's words.
fn hint(question: Str, asked: [Text], detail: Detail, item: Item) -> Text? {
  claim if result is none and asked == words.split(question) {
    keeps_secret(question, detail, item)
  }

  if secret_words(detail, item).first_where(word => words.has_like(asked, word)) is some(word) {
    return word
  }

  if quotes(question, asked, detail) { detail.text } else { none }
}

pub spec fn keeps_secrets(question: Str, item: Item) -> Bool {
  every detail in item.details { keeps_secret(question, detail, item) }
}

// The question has neither the detail's text, nor any word of it but filler and the item's own
// kind. A text of one or two letters may be inside a longer word.
spec fn keeps_secret(question: Str, detail: Detail, item: Item) -> Bool {
  noun = item.look.kind.noun
  is_inside_a_word = text_search.fold(detail.text).size <= 2
    and every word in words.split(detail.text) { not words.split(question).has(word) }
  (is_inside_a_word or not text_search.contains(question, detail.text))
    and every word in words.split(detail.text) {
      not words.split(question).has(word)
        or words.is_filler(word)
        or noun == word
        or noun == word + "s"
    }
}

// Returns something of a detail that a question has given away. That happens if its item came in,
// or a record was corrected, after the question went out.
pub fn given_away(detail: Detail, item: Item, asked: [Question]) -> Text? {
  claim if result is none {
    every question in asked { keeps_secret(question.text, detail, item) }
  }

  for question in asked {
    if hint(question.text, words.split(question.text), detail, item) is some(secret) {
      return secret
    }
  }

  none
}

// Drafts a question on a topic. It's checked against all the items that could be the claimant's,
// since a hint about one lookalike would help them to claim that one instead.
pub fn draft(topic: Topic, items: [Item]) -> Text? {
  // Whatever the details are, a draft is one of the topic's fixed wordings.
  claim if result is some(question) {
    question == wordings(topic)[0] or question == wordings(topic)[1] or question == last_resort
  }

  claim if result is some(question) {
    every item in items { keeps_secrets(question, item) }
  }

  // There's a draft unless every wording would be refused.
  claim if result is none {
    giveaway(wordings(topic)[0], items) is not none
      and giveaway(wordings(topic)[1], items) is not none
      and giveaway(last_resort, items) is not none
  }

  [first, second] = wordings(topic)
  for wording in [first, second, last_resort] {
    if giveaway(wording, items) is none { return wording }
  }

  none
}

// How much of a detail someone's words cover.
pub data Echo { matched: List<Text>, total: Size }

// Anyone can repeat what they were asked, so the words of those questions are left out.
pub fn echo(detail: Detail, item: Item, said: Str, asked: [Question] = []) -> Echo {
  claim every word in result.matched {
    every question in asked { not words.split(question.text).has(word) }
  }

  Saying(said, asked).echo(key_words(detail, item))
}

pub fn key_words(detail: Detail, item: Item) -> List<Text> {
  words.telling(detail.text, known: item.look.kind.noun)
}

// Something that was said, and the questions before it, split once to compare with many details.
pub type Saying { pub readonly text: Text, said: List<Text>, asked: List<Text> }

pub fn Saying.new(text: Str, asked: [Question]) -> Saying {
  Saying { text, said: words.split(text), asked: asked.flat_map(it => words.split(it.text)) }
}

pub fn Saying.has(self, word: Str) -> Bool { words.has_like(@said, word) }

pub fn Saying.echo(self, of_detail: [Text]) -> Echo {
  telling = of_detail.filter(word => not words.has_like(@asked, word))
  Echo { matched: telling.filter(word => @has(word)), total: telling.size }
}

// People rarely use the clerk's words, so half of them is a lot.
pub fn Echo.is_strong(self) -> Bool { not @matched.is_empty() and 2 * @matched.size >= @total }

// Asking proves nothing if the claim, the item's public description or an earlier question already
// has the answer.
pub fn is_disclosed(detail: Detail, item: Item, loss: Loss, asked: [Question]) -> Bool {
  told = asked.map(question => question.text).join(" ")
  echo(detail, item, "{loss.look.description} {item.look.description} {told}").is_strong()
}

// Returns the first undisclosed detail whose topic the claimant hasn't been asked about.
pub fn detail_to_ask(item: Item, loss: Loss, asked: [Question]) -> Detail? {
  claim if result is some(detail) {
    item.details.has(detail) and not is_disclosed(detail, item, loss, asked)
  }

  item.details.first_where(detail => {
    not asked.any(it => it.topic == detail.topic) and not is_disclosed(detail, item, loss, asked)
  })
}
