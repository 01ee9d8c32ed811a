// The forms that add or correct a claim or an item. They fill in the same cells that a file has.
import icons { Icon }
import text_search
import widgets/combobox { Combobox }
import widgets/dialog
import widgets/toasts
import ../rules/records { Color, Identity, Item, Kind, Loss, Stamp, Topic }
import ../rules/rows { BadCell, Row }
import ../state

const most_suggestions = 8

pub type Subject = loss | item

var subject: Subject? = none
var corrected: Identity? = none
var cells: Row = Map()
var cells_as_opened: Row = Map()
var problem: BadCell? = none

// A form has to be closed to make room on the desk. So one that couldn't be saved is set aside, by
// its record, with its cells as typed and as opened.
var has_save_failed = false
var set_aside = Map<(Subject, Identity?), (Row, Row)>()

// A new record gets its id when it's saved, since another tab may take one meanwhile.
pub fn add(new_subject: Subject) {
  blank: List<(Text, Text)> = [("kind", "gloves"), ("color", "black"), ("date", "{state.today}")]
  open(new_subject, none, Map.of(blank, it => it))
}

pub fn correct_loss(loss: Loss) { open(:loss, loss.identity(), rows.write_loss(loss)) }
pub fn correct_item(item: Item) { open(:item, item.identity(), rows.write_item(item)) }

fn open(opened: Subject, record: Identity?, row: Row) {
  (@subject, @corrected, @problem, @has_save_failed) = (opened, record, none, false)
  (@cells, @cells_as_opened) = @set_aside.swap_remove((opened, record)) else (row, row)
}

fn close(closed: Subject) {
  if @has_save_failed {
    @set_aside[(closed, @corrected)] = (@cells, @cells_as_opened)
  }

  @subject = none
}

fn cell(column: Str) -> Text { @cells.get(column) else "" }

// Another tab may have corrected the record meanwhile, so only this form's changes go over it.
fn row_to_save(saved: Subject) -> Row {
  record = @corrected else return @cells
  var row = match saved {
    :loss if state.desk.presence_of_loss(record) == :same =>
      rows.write_loss(state.desk.losses[record.id])
    :item if state.desk.presence_of_item(record) == :same =>
      rows.write_item(state.desk.items[record.id])
    else => return @cells
  }

  for column, text in @cells {
    if @cells_as_opened.get(column) != text { row[column] = text }
  }

  row
}

fn save(saved: Subject) {
  state.catch_up()
  var row = row_to_save(saved)
  next_id = if saved == :loss { state.desk.next_loss_id() } else { state.desk.next_item_id() }
  id = row.get_or_insert("id", next_id)
  is_saved = put(saved, row) catch bad {
    @problem = bad
    return
  }

  @has_save_failed = not is_saved
  if not is_saved { return }
  toasts.show("{id} is saved.", kind: :success)
  @subject = none
}

fn put(saved: Subject, row: Row) -> Bool {
  is_correction = @corrected is not none
  stamp: Stamp? = if @corrected is some(record) { record.stamp } else { state.new_stamp() }
  if saved == :loss {
    loss = Loss { ..rows.read_loss(row), stamp }
    return state.change(desk => {
      if is_correction { desk.require_loss(loss.identity()) }
      desk.put_loss(loss)
    })
  }

  item = Item { ..rows.read_item(row), stamp }
  state.change(desk => {
    if is_correction { desk.require_item(item.identity()) }
    desk.put_item(item)
  })
}

// A stray click outside doesn't close this dialog, since that would lose what's been typed.
pub view Editor() {
  shown = @subject else return
  noun = if shown == :loss { "claim" } else { "found item" }
  title = if @cells.get("id") is some(id) { "Correct {noun} {id}" } else { "New {noun}" }

  <dialog.AlertDialog class="editor" aria-label={title} on.close={close(shown)}>
    <form on.submit={save(shown)}>
      <h2>{title}</h2>
      if shown == :loss { <LossFields/> } else { <ItemFields/> }
      if @problem is some(bad) {
        <p class="danger" role="alert">"“{bad.column}” {bad.problem}."</p>
      }
      <footer>
        <button type="button" on.click={close(shown)}>"Cancel"</button>
        <button class="primary">"Save"</button>
      </footer>
    </form>
  </dialog.AlertDialog>
}

view LossFields() {
  live stops =
    Set.of(state.desk.runs.flat_map(run => run.calls.map(call => call.stop))).keys().sorted()

  <div class="fields">
    <Field column="name" label="Name"/><Field column="contact" label="Email or phone"/>
  </div>
  <LookFields/>
  <h3 class="eyebrow">"The journey. Leave blank what they’ve forgotten."</h3>
  <div class="fields">
    <Field column="line" label="Line"/>
    <StopField column="from" label="From" stops={@stops}/>
    <StopField column="to" label="To" stops={@stops}/>
  </div>
  <div class="fields">
    <DateField/>
    <Field column="earliest" label="Earliest boarding" placeholder="hh:mm"/>
    <Field column="latest" label="Latest boarding" placeholder="hh:mm"/>
  </div>
}

view ItemFields() {
  <LookFields/>
  <div class="fields">
    <Field column="vehicle" label="Tram number"/>
    <DateField/>
    <Field column="time" label="Time found" placeholder="hh:mm"/>
  </div>
  <h3 class="eyebrow">"What only the owner would know. Fill in any."</h3>
  <div class="fields">
    for topic in Topic.all { <Field column={topic.name} label={topic.label}/> }
  </div>
}

view LookFields() {
  <div class="fields">
    <label>
      "Kind"
      <select value={cell("kind")} on.change={@cells["kind"] = value}>
        for kind in Kind.all { <option value={kind.name}>{kind.label}</option> }
      </select>
    </label>
    <label>
      "Color"
      <select value={cell("color")} on.change={@cells["color"] = value}>
        for color in Color.all { <option value={color.name}>{color.label}</option> }
      </select>
    </label>
  </div>
  <Field column="description" label="Description"/>
}

view Field(column: Str, label: Str, placeholder: Str = "") {
  <label>
    {label}
    <input
      placeholder={placeholder}
      aria-invalid={@problem?.column == column}
      value={cell(column)}
      on.input={@cells[column] = value}
    />
  </label>
}

view DateField() {
  <label>"Date" <input type="date" value={cell("date")} on.input={@cells["date"] = value}/></label>
}

view StopField(column: Str, label: Str, stops: List<Text>) {
  live matches = stops.filter(stop => text_search.contains(stop, cell(column)))

  <label>
    {label}
    <Combobox
      text={cell(column)}
      options={@matches[..min(@matches.size, most_suggestions)]}
      on.input={@cells[column] = value}
      on.pick={@cells[column] = value}
    >
      view row(stop) { {stop} }
    </Combobox>
  </label>
}

pub view CorrectButton(id: Str, on.press) {
  <button class="small ghost icon" aria-label="Correct {id}" title="Correct" on.click={on.press()}>
    <Icon name={icons.pencil}/>
  </button>
}
