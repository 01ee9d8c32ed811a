// The disposal list, and the overdue items that an open claim keeps off it.
import fields
import icons { Icon }
import time { Date }
import extra/data_table { DataTable, column }
import widgets/dialog
import widgets/toasts
import ../app { Layout }
import ../parts/download
import ../parts/thing { Thing, What }
import ../queue/place
import ../rules/desk { HoldingDays }
import ../rules/disposal { Hold }
import ../rules/minutes
import ../rules/records { Item, ItemId, Look, Loss }
import ../state
import ./near_misses { NearMissList }

pub data Row { id: ItemId, title: Text, look: Look, found: Date, days_held: Int }
pub Row is fields.Fields

fn row(item: Item, today: Date) -> Row {
  Row {
    id: item.id,
    title: item.look.title(),
    look: item.look,
    found: minutes.date_of(item.found),
    days_held: disposal.days_held(item, today),
  }
}

view Overdue() at "/disposal" in Layout {
  live holds = disposal.holds(state.desk, state.today)

  <title>"Disposal · Lost on the Tram"</title>
  <main class="flow">
    <header>
      <hgroup>
        <h1>"Disposal"</h1>
        <p>
          "Items held for over {state.desk.holding_days.with_noun("day", "days")}, which no open claim could be for."
        </p>
      </hgroup>
      <HoldingPeriod key={state.desk.holding_days}/>
    </header>
    if not @holds.is_empty() {
      <div class="panel holds">
        <h2>"Overdue, but kept for an open claim"</h2>
        <ul class="list">
          for hold in @holds key hold.item.id { <Kept hold={hold}/> }
        </ul>
      </div>
    }
    <Listed/>
    <NearMissList/>
  </main>
}

view HoldingPeriod() {
  var days: HoldingDays? = state.desk.holding_days

  fn save() {
    chosen = @days else return
    state.change(desk => desk.holding_days = chosen)
  }

  <form class="period" on.submit={save()}>
    <label>"Days to hold" <input inputmode="numeric" value={edit @days}/></label>
    <button disabled={@days is none or @days == state.desk.holding_days}>"Change"</button>
  </form>
}

view Kept(hold: Hold) {
  <li>
    <Thing look={hold.item.look}/>
    <div>
      "{hold.item.look.title()}, {hold.item.id}"
      <small>"Held for {disposal.days_held(hold.item, state.today)} days"</small>
    </div>
    <span class="row">
      for loss in hold.losses { <ClaimLink loss={loss} item={hold.item.id}/> }
    </span>
  </li>
}

view ClaimLink(loss: Loss, item: ItemId) {
  if state.desk.is_searching(loss.id) {
    <a href="/" on.click={place.go_to(loss.id, item: item)}>"{loss.name}’s claim"</a>
  } else {
    <a href="/pickups">"Until {loss.name} has collected"</a>
  }
}

view Listed() {
  live rows = state.disposal_list.map(item => row(item, state.today))
  live columns = [
    column("id", "Item"),
    column("title", "What"),
    column("look.description", "Description", cell_class: "wrap"),
    column("found", "Found"),
    column("days_held", "Days held"),
  ]
  live table = data_table.table(@rows, it => it.id, @columns, selectable: true)

  fn dispose_of_selected() {
    if await dispose(@table.selected_rows().map(it => it.id)) { @table.clear_selection() }
  }

  <DataTable table={@table} label="Disposal list" empty="Nothing is due for disposal.">
    view cell(it, field) {
      if field == "title" {
        <What look={it.look}/>
      } else {
        {@table.cell_text(it, field)}
      }
    }
    view buttons() {
      <button disabled={@rows.is_empty()} on.click={save_list(@rows)}>
        <Icon name={icons.download}/>"Download list"
      </button>
      <button
        class="danger"
        disabled={@table.selected.is_empty()}
        on.click={await dispose_of_selected()}
      >
        "Dispose of selected"
      </button>
    }
  </DataTable>
}

// A claim may come in from another tab while the question is open, and the desk then refuses.
fn dispose(ids: List<ItemId>) -> Bool {
  count = ids.size.with_noun("item", "items")
  is_sure = await dialog.confirm(
    "Dispose of {count}?",
    detail: "Nothing that’s disposed of is proposed for a later claim.",
    accept: "Dispose",
    is_destructive: true,
  )
  today = state.today
  if not is_sure or not state.change(desk => desk.dispose(ids, today)) { return false }
  toasts.show("Disposed of {count}.")
  true
}

fn save_list(rows: [Row]) {
  header: List<Text> = ["id", "what", "description", "found", "days held"]
  lines: List<List<Text>> =
    rows.map(it => [it.id, it.title, it.look.description, "{it.found}", "{it.days_held}"])
  download.sheet("disposal-{state.today}.csv", [header] + lines)
}
