// The desk as this browser has saved it. Other files can read it, and change it only through here.
import locale
import storage
import time { Date }
import extra/undo
import widgets/dialog
import widgets/toasts
import ./messages
import ./rules/deeds
import ./rules/desk { Desk, Refusal }
import ./rules/disposal
import ./rules/notices
import ./rules/queue
import ./rules/records { Stamp }
import ./sample/sample

pub const desk_key = "desk"

const check_date_every = 1m
const undo_steps = 30

pub var today = local_date()
var first_desk = sample.desk(local_date())

var history = undo.History<Desk>.new(max_steps: undo_steps)

// An undo after another tab's change would erase that tab's work.
live store =
  storage.slot(desk_key, @first_desk, shows_notice: false, on.outside_change: @history.clear())

pub live desk = @store.value
pub live cases = queue.cases(@desk)
pub live waiting_notices = notices.waiting(@desk)
pub live disposal_list = disposal.list(@desk, @today)
pub live is_unreadable = @store.is_unreadable
pub live can_undo = @history.can_undo()

// A frozen tab may have missed another's change.
pub fn catch_up() { @store.read_again() }

pub fn new_stamp() -> Stamp { Stamp(Random.below(1 << 32)) }

// Makes a change that can be undone. If it's refused or can't be saved, this says so and returns
// false.
pub fn change(make_change: pure fn(edit Desk) fails Refusal) -> ignorable Bool {
  before = save(make_change) else return false
  @history.record(before)
  true
}

// Every write goes through here. Returns the desk as it was before, or none if nothing was done.
fn save(make_change: pure fn(edit Desk) fails Refusal) -> Desk? {
  shown = copy @desk
  before = @store.change(desk => {
    // A change names its records by their ids, as this tab last saw them.
    if desk.reuses_an_id_of(shown) { fail Refusal.out_of_date }
    before = copy desk
    make_change(edit desk)
    before
  }) catch refusal {
    toasts.show(messages.explain(refusal), kind: :error)
    return none
  }

  if not @store.has_failed { return before }

  // The slot would go on showing what it couldn't save.
  @store.set(before)
  toasts.show(messages.no_room, kind: :error, duration: 15s)
  none
}

// Makes a change that takes something off a list. The next one's buttons then appear under the
// pointer, where a double click would decide it unseen, so for a moment nothing more is decided.
pub fn decide(make_change: pure fn(edit Desk) fails Refusal) -> Bool {
  if pause.running or not change(make_change) { return false }
  pause()
  true
}

action pause() {
  restart if running

  await sleep(500ms)
}

pub action undo() {
  skip if running

  // This would erase any change that the tab has missed, such as a removal.
  catch_up()
  var earlier = copy @store.value
  if not @history.undo(edit earlier) { return }
  if deeds.forgotten(@desk, earlier) is some(deed) {
    (title, detail) = messages.undo_warning(deed)
    is_sure = await dialog.confirm(title, detail: detail, accept: "Undo it", is_destructive: true)
    if not is_sure {
      @history.redo(edit earlier)
      return
    }

    // Any change meanwhile, here or in another tab, has left nothing to redo.
    catch_up()
    if not @history.can_redo() {
      toasts.show("The desk has changed, so nothing was undone.", kind: :error)
      return
    }
  }

  if put_back(earlier) {
    toasts.show("The last change was undone.")
  } else {
    @history.redo(edit earlier)
  }
}

// This goes round the desk's own rules, so app.stet has a claim about when it's called.
pub fn put_back(earlier: Desk) -> Bool { save(desk => desk = copy earlier) is not none }

fn local_date() -> Date { locale.local_date(Clock.now()) else time.date(Clock.now()) }

// A desk's page is left open overnight.
task follow_the_date {
  loop {
    await sleep(check_date_every)
    @today = local_date()
  }
}
