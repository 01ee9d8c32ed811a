// The keyboard's commands, and the dialog that explains the page.
import router
import widgets/dialog
import widgets/shortcuts { Command }
import ./queue/decision
import ./queue/place
import ./state

type Order =
  | confirm
  | reject
  | write
  | next_pair
  | previous_pair
  | next_claim
  | previous_claim
  | undo
  | help

const in_queue: List<Command<Order>> = [
  Command { id: :write, label: "Go to the question or the reply", keys: "a" },
  Command { id: :confirm, label: "Confirm the pair", keys: "c" },
  Command { id: :reject, label: "Reject the pair", keys: "r" },
  Command { id: :next_pair, label: "Next pair", keys: "n" },
  Command { id: :previous_pair, label: "Previous pair", keys: "p" },
  Command { id: :next_claim, label: "Next claim", keys: "j" },
  Command { id: :previous_claim, label: "Previous claim", keys: "k" },
]

const everywhere: List<Command<Order>> = [
  Command { id: :undo, label: "Undo", keys: "mod+z" },
  Command { id: :help, label: "How it works", keys: "?" },
]

const all_commands = in_queue + everywhere

var listener = shortcuts.Listener()
var is_open = false

pub fn open() { @is_open = true }

// A key that's held down mustn't confirm one pair after another.
pub fn press(event: KeyEvent) {
  if event.repeat { return }
  commands = if router.segments().is_empty() { all_commands } else { everywhere }
  order = @listener.press(event, commands) else return
  match order {
    :confirm => if place.case is some(case) and place.pair is some(pair) {
      decision.confirm(case.loss, pair.item)
    }
    :reject => if place.case is some(case) and place.pair is some(pair) {
      decision.reject(case.loss, pair.item)
    }
    :write => Window.focus("message")
    :next_pair => place.step_pair(1)
    :previous_pair => place.step_pair(-1)
    :next_claim => place.step_case(1)
    :previous_claim => place.step_case(-1)
    :undo => state.undo()
    :help => open()
  }
}

pub view Help() {
  if not @is_open { return }
  <dialog.Dialog class="help" aria-label="How it works" on.close={@is_open = false}>
    <h2>"How it works"</h2>
    <p>
      "A glove that’s dropped on line 4 at breakfast may be found on line 10 at teatime, because trams change lines. "
      "So the desk follows each tram’s day, and proposes only what could have traveled with the claimant."
    </p>
    <ol>
      <li>
        <b>"Ask"</b> " the drafted question. It’s copied for you to send, and gives nothing away."
      </li>
      <li><b>"Compare"</b> " the reply with the detail that only the owner would know."</li>
      <li>
        <b>"Confirm"</b> " to make a pickup notice, or " <b>"reject"</b> " to see the next pair."
      </li>
    </ol>
    <p>
      "People misremember, and tags can be wrong. Below the pair are the claim’s near misses and a search of the whole shelf, "
      "where you can " <b>"pair by hand"</b> " if you give a reason."
    </p>
    <p>
      "The people, items and timetable that you start with are made up. Load others under Records."
    </p>
    <shortcuts.Sheet commands={all_commands}/>
    <footer><button class="primary" on.click={@is_open = false}>"Close"</button></footer>
  </dialog.Dialog>
}
