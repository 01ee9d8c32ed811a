// Looking further along the shelf than a claim's pairs.
import text_search
import unicode
import ./desk { Desk }
import ./pairing { Miss, Trail }
import ./possible
import ./records { Item, ItemId, Loss }
import ./replies { Clue, Saying }
import ./strict { Term }

const most_shown = 50

// Something that a claimant said, and the key words of an item's details that it has.
pub data Lead { said: Text, words: List<Term> }

pub data NearMiss { item: Item, failed: Miss, leads: List<Lead> }

pub fn NearMiss.is_lead(self) -> Bool { not @leads.is_empty() }

// Returns a claim's unrejected near misses, the leads first.
pub fn near_misses(desk: Desk, loss: Loss) -> List<NearMiss> {
  claim every miss in result {
    desk.items.get(miss.item.id) == miss.item and is_open_miss(desk, loss, miss.item)
  }

  claim every _, item in desk.items {
    if is_open_miss(desk, loss, item) { result.any(miss => miss.item == item) }
  }

  trail = pairing.follow(loss.journey, desk.runs)
  said = all_said(desk, loss)
  var found = List<NearMiss>()
  for _, item in desk.items {
    invariant every miss in found {
      desk.items.get(miss.item.id) == miss.item and is_open_miss(desk, loss, miss.item)
    }

    invariant every done, it in desk.items {
      _rest.has(done) or not is_open_miss(desk, loss, it) or found.any(miss => miss.item == it)
    }

    proof pairing.finds_near_misses(loss, item, desk.runs)
    failed = open_miss(desk, loss, trail, item) else continue
    found.push(NearMiss { item, failed, leads: leads(clues_of(item), said) })
  }

  found.sorted_by(it => (not it.is_lead(), it.item.found, it.item.id))
}

spec fn is_open_miss(desk: Desk, loss: Loss, item: Item) -> Bool {
  possible.is_near_miss(loss, item, desk.runs)
    and desk.is_on_shelf(item.id)
    and not desk.rejected.has((loss.id, item.id))
    and not desk.hand_pairs.has((loss.id, item.id))
}

// Returns the near misses that the clerk has rejected for a claim, and could reconsider.
pub fn rejected_misses(desk: Desk, loss: Loss) -> List<Item> {
  trail = pairing.follow(loss.journey, desk.runs)
  desk.items.values().filter(item => {
    desk.is_rejected(loss.id, item.id)
      and desk.is_on_shelf(item.id)
      and desk.near_miss(loss, trail, item) is not none
  })
}

// The key words of each item on the shelf, by detail, and the items that have each. Every decision
// counts every claim's leads again, which would be slow if each claim read each near miss.
pub type ShelfWords { of_item: Map<ItemId, List<Clue>>, items_with: Map<Term, List<ItemId>> }

pub fn ShelfWords.new(desk: Desk) -> ShelfWords {
  var shelf = ShelfWords { of_item: Map(), items_with: Map() }
  for id, item in desk.items {
    if not desk.is_on_shelf(id) { continue }
    details = clues_of(item)
    for word in details.flat_map(it => it.terms) {
      shelf.items_with.get_or_insert(word, []).push(id)
    }

    shelf.of_item[id] = details
  }

  shelf
}

pub fn ShelfWords.clues(self, id: Str) -> [Clue] {
  @of_item.get(id) else panic("only an item on the shelf is asked about")
}

// `trail` is where the loss's journey leads.
pub fn count_leads(desk: Desk, loss: Loss, trail: Trail, shelf: ShelfWords) -> Size {
  said = all_said(desk, loss)
  var mentioned = Set<ItemId>()
  for word, ids in shelf.items_with {
    if not said.any(saying => saying.has(word)) { continue }
    for id in ids { mentioned.add(id) }
  }

  mentioned.count(id => {
    item = desk.items.get(id) else panic("the words are this desk's")
    open_miss(desk, loss, trail, item) is not none and not leads(shelf.clues(id), said).is_empty()
  })
}

fn open_miss(desk: Desk, loss: Loss, trail: Trail, item: Item) -> Miss? {
  miss = try desk.near_miss(loss, trail, item)
  if desk.is_on_shelf(item.id) and not desk.is_rejected(loss.id, item.id) { miss } else { none }
}

fn clues_of(item: Item) -> List<Clue> { item.details.map(detail => Clue(detail, item)) }

fn all_said(desk: Desk, loss: Loss) -> List<Saying> {
  asked = desk.questions_to(loss.id)
  replies = asked.filter_map(question => question.reply)
  ([loss.look.description] + replies).map(text => Saying(text, loss, asked))
}

fn leads(details: [Clue], said: [Saying]) -> List<Lead> {
  said.filter_map(saying => {
    echoes = details.map(clue => saying.echo(clue))
    words = echoes.filter(echo => echo.is_strong()).flat_map(echo => echo.matched)
    if words.is_empty() { none } else { Lead { said: saying.text, words } }
  })
}

// What a search result already is to the claim.
pub type Standing = paired | rejected | unpaired

pub data Match { item: Item, failed: List<Miss>, standing: Standing }

// `more` counts the matches that didn't fit, and `early` those found before the journey.
pub data Matches { shown: List<Match>, more: Size, early: Size }

// Searches the whole shelf from a claim. Returns none if nothing was typed.
pub fn search(desk: Desk, loss: Loss, typed: Str) -> Matches? {
  claim if result is some(matches) {
    every it in matches.shown {
      desk.is_on_shelf(it.item.id) and it.item.found >= loss.journey.earliest
    }
  }

  folded = text_search.fold(typed)
  wanted = unicode.words(folded)
  if wanted.is_empty() { return none }

  all = desk.items.values().filter(item => desk.is_on_shelf(item.id) and has_all(item, wanted))
  in_time =
    all.filter(item => item.found >= loss.journey.earliest).sorted_by(item => (item.found, item.id))
  trail = pairing.follow(loss.journey, desk.runs)
  shown = in_time[..min(in_time.size, most_shown)].map(item => Match {
    item,
    failed: pairing.failures(loss, trail, item),
    standing: standing(desk, loss, trail, item),
  })

  Matches { shown, more: in_time.size - shown.size, early: all.size - in_time.size }
}

// No typed word has a space in it, so none can run from one field into the next.
fn has_all(item: Item, wanted: [Str]) -> Bool {
  look = item.look
  details = item.details.map(detail => detail.text).join(" ")
  text = text_search.fold("{item.id} {look.kind.label} {look.title()} {look.description} {details}")
  wanted.all(word => text.contains(word))
}

fn standing(desk: Desk, loss: Loss, trail: Trail, item: Item) -> Standing {
  if desk.is_rejected(loss.id, item.id) { return :rejected }
  if desk.is_pair(loss, trail, item) { :paired } else { :unpaired }
}
