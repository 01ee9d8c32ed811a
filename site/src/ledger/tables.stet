// A table for each kind of record.
import fields
import extra/data_table { DataTable, column }
import widgets/toasts
import ../parts/labels
import ../parts/thing { What }
import ../rules/desk { Desk }
import ../rules/minutes { Minute }
import ../rules/records { Item, Look, Loss }
import ../rules/runs { Run }
import ../state
import ./editor { CorrectButton }

pub data LossRow {
  id: Text,
  name: Text,
  what: Text,
  look: Look,
  journey: Text,
  when: Text,
  status: Text,
}

pub data ItemRow { id: Text, what: Text, look: Look, vehicle: Text, found: Text, status: Text }
pub data RunRow { vehicle: Text, line: Text, starts: Text, route: Text }
pub LossRow is fields.Fields
pub ItemRow is fields.Fields
pub RunRow is fields.Fields

fn sortable_time(minute: Minute) -> Text { "{minutes.date_of(minute)} {minutes.clock(minute)}" }

fn loss_status(desk: Desk, id: Str) -> Str {
  if desk.withdrawn.has(id) { return "Withdrawn" }
  if desk.is_searching(id) { return "Searching" }
  if desk.is_open(id) { "Ready for pickup" } else { "Returned" }
}

fn item_status(desk: Desk, id: Str) -> Str {
  if desk.disposed.has(id) { return "Disposed of" }
  owner = desk.owner_of(id) else return "On the shelf"
  loss_status(desk, owner)
}

fn loss_row(desk: Desk, loss: Loss) -> LossRow {
  LossRow {
    id: loss.id,
    name: loss.name,
    what: loss.look.title(),
    look: loss.look,
    journey: labels.route(loss.journey),
    when: sortable_time(loss.journey.earliest),
    status: loss_status(desk, loss.id),
  }
}

fn item_row(desk: Desk, item: Item) -> ItemRow {
  ItemRow {
    id: item.id,
    what: item.look.title(),
    look: item.look,
    vehicle: item.vehicle,
    found: sortable_time(item.found),
    status: item_status(desk, item.id),
  }
}

fn run_row(run: Run) -> RunRow {
  route = "{run.calls[0].stop} → {run.calls[run.calls.size - 1].stop}"
  RunRow { vehicle: run.vehicle, line: run.line, starts: sortable_time(run.starts()), route }
}

pub view LossTable() {
  live rows = state.desk.losses.values().map(loss => loss_row(state.desk, loss))
  live columns = [
    column("id", "Claim"),
    column("name", "Name"),
    column("what", "What", also_shows: ["look.description"]),
    column("journey", "Journey", cell_class: "wrap"),
    column("when", "Boarded from"),
    column("status", "Status", filter: true),
    data_table.actions_column("Actions", width: 170),
  ]
  live table = data_table.table(@rows, row => row.id, @columns, default_sort: "-when")

  <DataTable table={@table} label="Claims" empty="There are no claims yet.">
    view cell(row, field) {
      match field {
        "what" => <What look={row.look}/>
        "actions" => <LossActions id={row.id}/>
        else => "{@table.cell_text(row, field)}"
      }
    }
  </DataTable>
}

view LossActions(id: Str) {
  if state.desk.is_searching(id) and state.desk.losses.get(id) is some(loss) {
    <CorrectButton id={id} on.press={editor.correct_loss(loss)}/>
    <button class="small ghost" aria-label="Withdraw {id}" on.click={withdraw(id)}>
      "Withdraw"
    </button>
  } else if state.desk.withdrawn.has(id) {
    <button
      class="small ghost"
      aria-label="Reopen {id}"
      on.click={_ = state.decide(desk => desk.reopen(id))}
    >
      "Reopen"
    </button>
  }
}

fn withdraw(id: Str) {
  if state.decide(desk => desk.withdraw(id)) {
    toasts.show("{id} is withdrawn, and no longer keeps anything from disposal.")
  }
}

pub view ItemTable() {
  live rows = state.desk.items.values().map(item => item_row(state.desk, item))
  live columns = [
    column("id", "Item"),
    column("what", "What", filter: true),
    column("look.description", "Description", cell_class: "wrap"),
    column("vehicle", "Tram", filter: true),
    column("found", "Found"),
    column("status", "Status", filter: true),
    data_table.actions_column("Actions"),
  ]
  live table = data_table.table(@rows, row => row.id, @columns, default_sort: "-found")

  <DataTable table={@table} label="Found items" empty="Nothing has been handed in yet.">
    view cell(row, field) {
      match field {
        "what" => <What look={row.look}/>
        "actions" => <ItemActions id={row.id}/>
        else => "{@table.cell_text(row, field)}"
      }
    }
  </DataTable>
}

view ItemActions(id: Str) {
  if state.desk.is_on_shelf(id) and state.desk.items.get(id) is some(item) {
    <CorrectButton id={id} on.press={editor.correct_item(item)}/>
  }
}

pub view RunTable() {
  live rows = state.desk.runs.map(run_row)
  live columns = [
    column("vehicle", "Tram", filter: true),
    column("line", "Line", filter: true),
    column("starts", "Starts"),
    column("route", "Route"),
  ]
  live table =
    data_table.table(@rows, row => "{row.vehicle} {row.starts}", @columns, default_sort: "-starts")

  <DataTable table={@table} label="Runs" empty="No runs have been loaded yet."/>
}
