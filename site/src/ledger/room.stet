// How full the desk is, and removing old runs and finished records to make room.
import locale
import time { Date }
import widgets/dialog
import widgets/toasts
import ../rules/old_runs
import ../state
import ./removal

pub view Room() {
  var runs_before: Date? = none
  var records_before: Date? = none
  var beside_desk = state.size_beside_desk()
  live percent = state.percent_full(state.desk, @beside_desk)

  fn remove_records(before: Date) {
    await removal.remove_finished(before)
    @beside_desk = state.size_beside_desk()
  }

  <div class="room">
    <label>
      <span class="fullness">"The desk is about {@percent}% full"</span>
      <meter min="0" max="100" high="80" value="{@percent}"></meter>
    </label>
    <form on.submit={if @runs_before is some(date) { await remove_runs(date) }}>
      <label>"Remove runs before" <input type="date" value={edit @runs_before}/></label>
      <button disabled={@runs_before is none}>"Remove runs"</button>
    </form>
    <form on.submit={if @records_before is some(date) { await remove_records(date) }}>
      <label>
        "Remove records finished before" <input type="date" value={edit @records_before}/>
      </label>
      <button disabled={@records_before is none}>"Remove finished records"</button>
    </form>
  </div>
}

fn remove_runs(before: Date) {
  tally = old_runs.tally(state.desk, before)
  going = tally.going.with_noun("run", "runs")
  kept = "{tally.kept.with_noun("run is", "runs are")} kept for open claims."
  if tally.going == 0 {
    toasts.show("There are no runs to remove before {locale.date(before)}. {kept}")
    return
  }

  is_sure = await dialog.confirm(
    "Remove the runs before {locale.date(before)}?",
    detail: "{going} will go. {kept} Claims, items and decisions stay.",
    accept: "Remove",
    is_destructive: true,
  )
  if not is_sure { return }

  // Another tab may have changed the numbers that she agreed to.
  if old_runs.tally(state.desk, before) != tally {
    toasts.show("The desk has changed, so no runs were removed.", kind: :error)
  } else if state.change(desk => desk.remove_runs(before)) {
    toasts.show("Removed {going}.", kind: :success)
  }
}
