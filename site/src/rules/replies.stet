// Judging how much of a detail a reply or a description has. A match vouches for the claimant, so
// everything here is read strictly.
import ./desk { Question }
import ./records { Color, Detail, Item, Kind, Loss, Topic }
import ./spelling
import ./strict { Term, Wording }

// How much of a detail someone's words cover.
pub data Echo { matched: List<Term>, total: Size, contradicts: Bool = false }

// Anyone can see an item, or repeat what they were asked, so those words are left out.
pub fn echo(detail: Detail, item: Item, loss: Loss, said: Str, asked: [Question] = []) -> Echo {
  claim every term in result.matched {
    every question in asked { not strict.said_by(question.text).has(term) }
  }

  claim every term in result.matched {
    not strict.said_by(item.look.description).has(term)
      and not (term.form == :word and term.text == item.look.color.name)
      and not (term.form == :word and term.text == loss.look.color.name)
  }

  // A number gets credit only for the very same digits.
  claim every term in result.matched { term.form != :number or strict.said_by(said).has(term) }

  Saying(said, loss, asked).echo(Clue(detail, item))
}

// A detail and its item's look, split once to compare with many sayings.
pub type Clue {
  pub readonly topic: Topic,
  pub readonly terms: List<Term>,
  seen: List<Term>,
  kind: Kind,
  color: Color,
}

pub fn Clue.new(detail: Detail, item: Item) -> Clue {
  Clue {
    topic: detail.topic,
    terms: strict.terms_of(detail.text).filter(term => is_key_word(term, item)),
    seen: strict.said_by(item.look.description),
    kind: item.look.kind,
    color: item.look.color,
  }
}

// Anyone can name the kind, so it earns nothing in any form, even "scarves" for a scarf. The check
// on a question errs the other way: see giveaways.is_secret_word.
fn is_key_word(term: Term, item: Item) -> Bool {
  term.form != :word or not (spelling.is_filler(term.text) or item.look.kind.is_called(term.text))
}

// Something that a claimant said, and the questions before it, split once to compare with many
// details. `color` is the claim's.
pub type Saying { pub readonly text: Text, said: List<Term>, asked: List<Wording>, color: Color }

pub fn Saying.new(text: Str, loss: Loss, asked: [Question]) -> Saying {
  Saying {
    text,
    said: strict.said_by(text),
    asked: asked.map(it => Wording(it.text)),
    color: loss.look.color,
  }
}

pub fn Saying.has(self, term: Term) -> Bool { strict.has_match(@said, term) }

pub fn Saying.echo(self, clue: Clue) -> Echo {
  claim every term in result.matched {
    not @is_obvious(term, clue)
      and not clue.seen.has(term)
      and (every question in @asked { not question.terms.has(term) })
      and (term.form != :number or @said.has(term))
  }

  secrets = strict.distinct_terms(clue.terms.filter(term => {
    not @is_obvious(term, clue)
      and not @is_among(clue.seen, term, clue)
      and not @asked.any(question => question.shows(term))
  }))

  Echo {
    matched: secrets.filter(term => @is_among(@said, term, clue)),
    total: secrets.size,
    contradicts: @contradicts(clue, :number) or @contradicts(clue, :initials),
  }
}

// Only the very names of the kind and the two colors are obvious, and not "BlackBerry".
fn Saying.is_obvious(self, term: Term, clue: Clue) -> Bool {
  term.form == :word
    and (clue.kind.is_called(term.text)
      or clue.color.is_called(term.text)
      or @color.is_called(term.text))
}

// Nor does "black" stand for "BlackBerry", if it's obvious.
fn Saying.is_among(self, others: [Term], term: Term, clue: Clue) -> Bool {
  claim if others.has(term) and not @is_obvious(term, clue) { result }
  claim if result and term.form == :number { others.has(term) }

  others.any(other => other.matches(term) and not @is_obvious(other, clue))
}

fn Saying.contradicts(self, clue: Clue, form: strict.Form) -> Bool {
  own = clue.terms.filter(term => term.form == form and term.is_identifying())
  not own.is_empty()
    and @said.any(term => term.form == form and term.is_identifying())
    and not own.any(term => @has(term))
}

// People rarely use the clerk's words, so half of them is a lot.
pub fn Echo.is_strong(self) -> Bool {
  not @contradicts and not @matched.is_empty() and 2 * @matched.size >= @total
}
