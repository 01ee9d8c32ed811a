// How full the desk is, and the forms that make room.
import time { Date }
import ../state
import ./fullness
import ./removal

pub view Room() {
  var runs_before: Date? = none
  var records_before: Date? = none
  var beside_desk = fullness.size_beside_desk()
  live percent = fullness.percent(state.desk, @beside_desk)

  fn remove_records(before: Date) {
    await removal.remove_finished(before)
    @beside_desk = fullness.size_beside_desk()
  }

  <div class="room">
    <label>
      <span class="fullness">"The desk is about {@percent}% full"</span>
      <meter min="0" max="100" high="80" value="{@percent}"></meter>
    </label>
    <form on.submit={if @runs_before is some(date) { await removal.remove_runs(date) }}>
      <label>"Remove runs before" <input type="date" value={edit @runs_before}/></label>
      <button disabled={@runs_before is none}>"Remove runs"</button>
    </form>
    <form on.submit={if @records_before is some(date) { await remove_records(date) }}>
      <label>
        "Remove records finished before" <input type="date" value={edit @records_before}/>
      </label>
      <button disabled={@records_before is none}>"Remove finished records"</button>
    </form>
  </div>
}
