// Confirming or rejecting the pair that's shown.
import icons { Icon }
import widgets/toasts
import ../rules/records { Item, ItemId, Loss, LossId }
import ../state
import ./place

pub fn confirm(loss: Loss, item: Item) {
  today = state.today
  if not state.decide(desk => desk.confirm(loss.id, item.id, today)) { return }
  toasts.show("{item.id} is promised to {loss.name}. The notice is under Pickups.", kind: :success)
  move_on(loss, item)
}

pub fn reject(loss: Loss, item: Item) {
  if not state.decide(desk => desk.reject(loss.id, item.id)) { return }
  toasts.show("{item.id} won’t be proposed to {loss.name} again.")
  move_on(loss, item)
}

// The decided pair has left the queue, so the next is shown, but an undo comes back to this one.
// On a phone the buttons are far below the top of a pair.
fn move_on(loss: Loss, item: Item) {
  place.go_to(loss.id, item: item.id)
  Window.scroll_into_view("heading")
}

pub fn reconsider(loss: LossId, item: ItemId) {
  if state.change(desk => desk.reconsider(loss, item)) { place.go_to(loss, item: item) }
}

pub view Decision(loss: Loss, item: Item) {
  live rivals = state.cases.filter(case => {
    case.loss.id != loss.id and case.pairs.any(pair => pair.item.id == item.id)
  })

  <section class="panel" aria-label="Your decision">
    if not @rivals.is_empty() {
      <p class="rivals">
        <Icon name={icons.users}/>
        <span>
          "This item could also belong to "
          for i, rival in @rivals key rival.loss.id {
            if i > 0 { " or " }
            <button class="link" on.click={place.go_to(rival.loss.id, item: item.id)}>
              {rival.loss.name}
            </button>
          }
          "."
        </span>
      </p>
    }
    <div class="buttons">
      <button on.click={reject(loss, item)}><Icon name={icons.x}/>"Reject"</button>
      <button class="primary" on.click={confirm(loss, item)}>
        <Icon name={icons.check}/>"Confirm"
      </button>
    </div>
  </section>
}
