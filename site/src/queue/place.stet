// Where the clerk is in the queue.
import ../rules/queue { Case, Pair }
import ../state

// What she chose may have been settled since, and then the first of what's left is shown.
var chosen_loss = ""
var chosen_item = ""

// That one is then held, so that a change in the queue's order can't swap it under her hand.
var held_loss = ""
var held_item = ""

pub live case: Case? = state.cases.first_where(it => it.loss.id == @chosen_loss)
  else state.cases.first_where(it => it.loss.id == @held_loss)
  else state.cases.first()

pub live pair_index = @case?.pairs.find_where(it => it.item.id == @chosen_item)
  else @case?.pairs.find_where(it => it.item.id == @held_item)
  else 0

pub live pair: Pair? = @case?.pairs.get(@pair_index)
live shown_ids: (Text, Text) = (@case?.loss.id else "", @pair?.item.id else "")
pub live is_held = @shown_ids == (@held_loss, @held_item)

pub fn hold() { (@held_loss, @held_item) = @shown_ids }

pub fn go_to(loss: Str, item: Str = "") {
  (@chosen_loss, @chosen_item, @held_loss, @held_item) = (loss, item, "", "")
}

// Moves among the claim's pairs, and wraps around at the ends.
pub fn step_pair(step: Int) {
  shown = @case else return
  if shown.pairs.is_empty() { return }
  go_to(shown.loss.id, item: shown.pairs[(@pair_index + step).floor_mod(shown.pairs.size)].item.id)
}

pub fn step_case(step: Int) {
  at = state.cases.find_where(it => it.loss.id == @case?.loss.id) else return
  go_to(state.cases[(at + step).floor_mod(state.cases.size)].loss.id)
}
