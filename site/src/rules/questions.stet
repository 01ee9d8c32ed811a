// Drafting a question that only an owner could answer: what to ask about, and in what words.
import ./desk { Question }
import ./giveaways { giveaway, keeps_secrets }
import ./records { Detail, Item, Loss, Topic }
import ./replies { Clue }

// No wording has a hole for a detail to go in. Each topic has a second in other words, in case a
// detail happens to use one of the first's. None says that there's anything to find.
table wordings(topic: Topic) -> [Str; 2] {
  :screen  => ["What would we see if we woke its screen?", "What appears when it is switched on?"]
  :marking => [
    "Is there any lettering, picture or pattern on it? If so, what and where?",
    "Does anything decorate or personalize it?",
  ]
  :damage  => [
    "What condition is it in? Please mention any flaws, and where they are.",
    "Has anything happened to it since you got it?",
  ]
  :inside  => ["What would we find if we looked inside?", "Can you describe its interior?"]
  :extras  => ["Is anything attached to it? If so, what?", "Have you added anything to it?"]
  :other   => ["What sets it apart from others like it?", "How would you recognize it?"]
}

const last_resort = "Could you tell us more?"

// Drafts a question on a topic. It's checked against all the items that could be the claimant's,
// since a hint about one lookalike would help them to claim that one instead.
pub fn draft(topic: Topic, items: [Item]) -> Text? {
  // Whatever the details are, a draft is one of the topic's fixed wordings.
  claim if result is some(question) {
    question == wordings(topic)[0] or question == wordings(topic)[1] or question == last_resort
  }

  claim if result is some(question) {
    every item in items { keeps_secrets(question, item) }
  }

  // There's a draft unless every wording would be refused.
  claim if result is none {
    giveaway(wordings(topic)[0], items) is not none
      and giveaway(wordings(topic)[1], items) is not none
      and giveaway(last_resort, items) is not none
  }

  [first, second] = wordings(topic)
  for wording in [first, second, last_resort] {
    if giveaway(wording, items) is none { return wording }
  }

  none
}

// A detail is told if each key word is a color, or is in a description or an earlier question, and
// asking about it then proves nothing. One that has none is still asked, for the clerk to judge.
pub fn is_told(detail: Detail, item: Item, loss: Loss, asked: [Question]) -> Bool {
  described = replies.echo(detail, item, loss, loss.look.description, asked: asked)
  not Clue(detail, item).terms.is_empty() and described.matched.size == described.total
}

// Returns the first detail that isn't told, and whose topic the claimant hasn't been asked about.
pub fn detail_to_ask(item: Item, loss: Loss, asked: [Question]) -> Detail? {
  claim if result is some(detail) {
    item.details.has(detail) and not is_told(detail, item, loss, asked)
  }

  item.details.first_where(detail => {
    not asked.any(it => it.topic == detail.topic) and not is_told(detail, item, loss, asked)
  })
}
