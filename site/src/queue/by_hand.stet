// Overruling the records: the form that pairs an item by hand, and the mark on such a pair.
import icons { Icon }
import unicode
import widgets/dialog
import widgets/toasts
import ../parts/labels { Failures }
import ../rules/pairing { Miss }
import ../rules/records { Identity, Item, Loss }
import ../state
import ./place

var opened: (Loss, Item)? = none

// The form has to be closed to make room on a full desk, so what's typed is kept here.
var typed_reasons = Map<(Identity, Identity), Text>()

pub view PairButton(loss: Loss, item: Item) {
  <button
    class="small"
    aria-label="Pair {item.id} with {loss.name} by hand"
    on.click={@opened = (loss, item)}
  >
    "Pair by hand"
  </button>
}

pub view PairForm() {
  (loss, item) = @opened else return
  typed = @typed_reasons.get((loss.identity(), item.identity())) else ""

  <dialog.AlertDialog class="pair-form" aria-label="Pair by hand" on.close={@opened = none}>
    <form on.submit={pair(loss, item, unicode.trim(typed))}>
      <h2>"Pair {item.id} with {loss.name}’s claim"</h2>
      <p>"Lost: {labels.describe(loss.look)}" <br/> "Found: {labels.describe(item.look)}"</p>
      <label>
        "Reason"
        <input value={typed} on.input={@typed_reasons[(loss.identity(), item.identity())] = value}/>
      </label>
      <p class="muted">"It stays with the pair for staff to see, and is never in a notice."</p>
      <footer>
        <button type="button" on.click={@opened = none}>"Cancel"</button>
        <button class="primary">"Pair them"</button>
      </footer>
    </form>
  </dialog.AlertDialog>
}

fn pair(loss: Loss, item: Item, reason: Text) {
  is_paired = state.decide(desk => {
    desk.require_loss(loss.identity())
    desk.require_item(item.identity())
    desk.pair_by_hand(loss.id, item.id, reason)
  })

  if not is_paired { return }
  _ = @typed_reasons.swap_remove((loss.identity(), item.identity()))
  @opened = none
  toasts.show("{item.id} is paired with {loss.name}’s claim by hand.", kind: :success)
  place.go_to(loss.id, item: item.id)
  Window.scroll_into_view("heading")
}

pub view HandMark(reason: Str, failed: [Miss]) {
  <section class="panel by-hand">
    <h2><Icon name={icons.hand}/>"Paired by hand"</h2>
    <p class="reason">"Reason: {reason}"</p>
    <p class="row">
      <Failures failed={failed}/>
      if failed.is_empty() { <span class="badge success">"Passes every test"</span> }
    </p>
  </section>
}
