// The pairs that the clerk is shown, in the order in which she should look at them.
import ./desk { Desk, Question }
import ./further { ShelfWords }
import ./likeness
import ./minutes
import ./pairing { Finding, Miss, Trail }
import ./possible
import ./records { Detail, Item, Loss, Topic }
import ./replies { Clue, Saying }
import ./runs { Ride }
import ./strict { Term }

// An item that could be a claimant's. `ride` is none if its vehicle couldn't be followed.
pub data Pair { item: Item, ride: Ride?, shared_words: List<Term>, score: Int, by_hand: ByHand? }

// Why the clerk made a pair, and the tests that it fails now.
pub data ByHand { reason: Text, failed: List<Miss> }

// The stages are in the queue's order.
pub table Stage | label: Str {
  replied       | "Replied"
  to_review     | "To review"
  worth_a_look  | "Worth a look"
  waiting       | "Waiting for a reply"
  no_match      | "Nothing found yet"
}

// A claim that still needs an item, with its pairs, the likeliest first.
pub data Case { loss: Loss, pairs: List<Pair>, questions: List<Question>, lead_count: Size }

pub fn Case.stage(self) -> Stage {
  if @pairs.is_empty() {
    return if @lead_count > 0 { :worth_a_look } else { :no_match }
  }

  if @questions.any(question => question.reply is none) { return :waiting }
  if @questions.is_empty() { :to_review } else { :replied }
}

pub fn cases(desk: Desk) -> List<Case> {
  // An item that was found before the claimed journey is never proposed.
  claim every case in result {
    every pair in case.pairs { pair.item.found >= case.loss.journey.earliest }
  }

  // Nor is one that has been promised to anyone, or disposed of.
  claim every case in result {
    every pair in case.pairs { desk.is_on_shelf(pair.item.id) }
  }

  // Only what could be theirs is proposed, and only to a claimant who's still searching.
  claim every case in result {
    desk.losses.get(case.loss.id) == case.loss
      and not desk.pickups.has(case.loss.id)
      and not desk.withdrawn.has(case.loss.id)
      and every pair in case.pairs {
        desk.items.get(pair.item.id) == pair.item and desk.could_own(case.loss, pair.item)
      }
  }

  // Whatever is proposed against the records comes with the clerk's reason.
  claim every case in result {
    every pair in case.pairs {
      pair.by_hand?.reason == desk.reason_for(case.loss.id, pair.item.id)
        and (possible.is_possible(case.loss, pair.item, desk.runs) or pair.by_hand is not none)
    }
  }

  // Every other item that could be theirs is proposed, to every claimant who's still searching.
  claim every case in result {
    every item in desk.candidates(case.loss) { case.pairs.any(pair => pair.item == item) }
  }

  claim every id, loss in desk.losses {
    if not desk.pickups.has(id) and not desk.withdrawn.has(id) {
      result.any(case => case.loss == loss)
    }
  }

  shelf = ShelfWords(desk)
  all = desk.losses.values()
    .filter(loss => desk.is_searching(loss.id))
    .map(loss => case_for(desk, loss, shelf))
  prove every case in all { is_sound(desk, case) }
  prove every case in all { desk.losses.get(case.loss.id) == case.loss }
  prove every case in all {
    every pair in case.pairs { desk.items.get(pair.item.id) == pair.item }
  }

  all.sorted_by(case => (Int(case.stage()), -(case.pairs.first()?.score else 0)))
}

spec fn is_sound(desk: Desk, case: Case) -> Bool {
  every pair in case.pairs {
    desk.could_own(case.loss, pair.item)
      and pair.by_hand?.reason == desk.reason_for(case.loss.id, pair.item.id)
  }
}

fn case_for(desk: Desk, loss: Loss, shelf: ShelfWords) -> Case {
  claim result.loss == loss
  claim every pair in result.pairs { desk.candidates(loss).has(pair.item) }
  claim every item in desk.candidates(loss) { result.pairs.any(pair => pair.item == item) }
  claim is_sound(desk, result)

  trail = pairing.follow(loss.journey, desk.runs)
  questions = desk.questions_to(loss.id)
  said = Said(loss, questions)
  pairs = desk.candidates(loss).map(item => pair_up(desk, loss, item, trail, said, shelf))
  lead_count = further.count_leads(desk, loss, trail, shelf)
  Case { loss, pairs: pairs.sorted_by(pair => -pair.score), questions, lead_count }
}

// What a claimant has said, split once for all their pairs.
type Said { description: Saying, replies: Map<Topic, Saying> }

fn Said.new(loss: Loss, asked: [Question]) -> Said {
  replies = asked.filter_map(it => (it.topic, Saying(try it.reply, loss, asked)))
  Said { description: Saying(loss.look.description, loss, []), replies: Map.of(replies, it => it) }
}

// The score only orders the pairs. No pair is dropped for a low one.
fn pair_up(
  desk: Desk,
  loss: Loss,
  item: Item,
  trail: Trail,
  said: Said,
  shelf: ShelfWords,
) -> Pair {
  claim result.item == item and result.by_hand?.reason == desk.reason_for(loss.id, item.id)

  ride = trail.ride_to(item)
  by_hand = desk.reason_for(loss.id, item.id).map(reason => {
    ByHand { reason, failed: pairing.failures(loss, trail, item) }
  })

  shared_words = likeness.shared_terms(loss.look, item.look)
  looks = 8 * min(shared_words.size, 4) + (if loss.look.color == item.look.color { 15 } else { 0 })
  secrets = shelf.clues(item.id).sum(clue => detail_points(clue, said))
  Pair { item, ride, shared_words, score: looks + ride_points(ride, item) + secrets, by_hand }
}

// The sooner an item turned up after the ride, the likelier it was left on it.
fn ride_points(ride: Ride?, item: Item) -> Int {
  ridden = ride else return 0
  hours = (item.found - ridden.boarding().at) / minutes.hour
  60 - min(hours, 24)
}

fn detail_points(clue: Clue, said: Said) -> Int {
  if said.replies.get(clue.topic) is some(reply) {
    return if reply.echo(clue).is_strong() { 150 } else { -20 }
  }

  if said.description.echo(clue).is_strong() { 40 } else { 0 }
}

pub fn reply_about(detail: Detail, asked: [Question]) -> Text? {
  asked.first_where(question => question.topic == detail.topic)?.reply
}

// An item on the shelf, and what the desk makes of it for one claim.
pub data Sifted { item: Item, finding: Finding, is_pair: Bool, is_rejected: Bool }

// Returns all the items on the shelf that are of the kind that was lost, or are pairs, to show
// how few are left.
pub fn sift(desk: Desk, loss: Loss) -> List<Sifted> {
  trail = pairing.follow(loss.journey, desk.runs)
  var sifted = List<Sifted>()
  for id, item in desk.items {
    is_pair = desk.is_pair(loss, trail, item)
    if (item.look.kind != loss.look.kind and not is_pair) or not desk.is_on_shelf(id) { continue }
    finding = pairing.judge(loss, trail, item)
    sifted.push(Sifted { item, finding, is_pair, is_rejected: desk.is_rejected(loss.id, id) })
  }

  sifted
}
