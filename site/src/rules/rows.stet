// Each kind of record as a row of named cells. Files and forms are both read through here.
import unicode
import ./minutes { Minute }
import ./records { Color, Detail, Item, Kind, Look, Loss, Topic }
import ./runs { Call, Journey, Run }

pub type Row = Map<Text, Text>

pub data BadCell { column: Text, problem: Text }

// A time that goes back by more than this has passed midnight. A smaller step back is a slip.
const longest_step_back = 12 * minutes.hour

fn cell(row: Row, column: Str) -> Text { unicode.trim(row.get(column) else "") }

fn required(row: Row, column: Str) -> Text {
  text = cell(row, column)
  if text.is_empty() { fail BadCell { column, problem: "is missing" } }
  text
}

fn read_look(row: Row) -> Look {
  kind_name = required(row, "kind").lower_ascii()
  kind = Kind.all.first_where(it => it.name == kind_name or it.name == "{kind_name}s")
    else fail BadCell { column: "kind", problem: one_of(Kind.all.map(it => it.name)) }
  color = Color.from_name(required(row, "color").lower_ascii().replace("gray", "grey"))
    else fail BadCell { column: "color", problem: one_of(Color.all.map(it => it.name)) }
  Look { kind, color, description: cell(row, "description") }
}

// Names are compared, so a space that nobody can see mustn't tell two of them apart.
fn spaced(typed: Str) -> Text { unicode.words(typed).join(" ") }

// A vehicle's name has one spelling from here on, since it's compared for every pair.
fn vehicle_name(typed: Str) -> Text { spaced(typed).upper_ascii() }

fn one_of(names: [Str]) -> Text { "has to be one of {names.join(", ")}" }

// Reads a time of day on the row's date.
fn read_minute(row: Row, column: Str, clock: Str) -> Minute {
  bad_date = BadCell { column: "date", problem: "has to be like 2027-01-08 or 8.1.2027" }
  date = minutes.read_date(required(row, "date")) else fail bad_date
  time = minutes.read_clock(clock) else fail BadCell { column, problem: "needs a time like 08:05" }
  minutes.at(date, time) else fail bad_date
}

fn following(previous: Minute, minute: Minute, column: Str) -> Minute {
  if minute >= previous { return minute }
  if previous - minute > longest_step_back and Minute.of(minute + minutes.day) is some(next_day) {
    if next_day >= previous { return next_day }
  }

  problem = "goes back in time, from {minutes.clock(previous)} to {minutes.clock(minute)}"
  fail BadCell { column, problem }
}

// A passenger who doesn't remember the time could have boarded at any hour of the day.
fn read_journey(row: Row) -> Journey {
  (from_time, to_time) = (cell(row, "earliest"), cell(row, "latest"))
  earliest = read_minute(row, "earliest", if from_time.is_empty() { "00:00" } else { from_time })
  latest = read_minute(row, "latest", if to_time.is_empty() { "23:59" } else { to_time })
  Journey {
    line: spaced(cell(row, "line")),
    from: spaced(cell(row, "from")),
    to: spaced(cell(row, "to")),
    earliest,
    latest: following(earliest, latest, "latest"),
  }
}

pub fn read_loss(row: Row) -> Loss {
  // Pairing looks for missing runs at the two ends of a window, so no whole day may lie between.
  claim if succeeds { result.journey.latest - result.journey.earliest <= 24 * 60 }

  Loss {
    id: required(row, "id"),
    name: required(row, "name"),
    contact: cell(row, "contact"),
    look: read_look(row),
    journey: read_journey(row),
  }
}

// Each topic has a column for its detail.
pub fn read_item(row: Row) -> Item {
  details = Topic.all.map(topic => Detail { topic, text: cell(row, topic.name) })
  Item {
    id: required(row, "id"),
    look: read_look(row),
    details: details.filter(detail => not detail.text.is_empty()),
    vehicle: vehicle_name(cell(row, "vehicle")),
    found: read_minute(row, "time", required(row, "time")),
  }
}

// The stops are written as "07:30 Munkkiniemi > 07:36 Meilahti".
pub fn read_run(row: Row) -> Run {
  var calls = List<Call>()
  for written in required(row, "stops").split('>') {
    call = spaced(written)
    (clock, some(stop)) = call.cut(' ')
      else fail BadCell { column: "stops", problem: "needs a time and a name for each stop" }
    minute = read_minute(row, "stops", clock)
    at = following(calls.last()?.at else minute, minute, "stops")
    calls.push(Call { stop, at })
  }

  if calls.size < 2 {
    fail BadCell { column: "stops", problem: "needs at least two stops" }
  }

  Run {
    vehicle: vehicle_name(required(row, "vehicle")),
    line: spaced(required(row, "line")),
    calls,
  }
}

fn write_look(look: Look, edit row: Row) {
  row["kind"] = look.kind.name
  row["color"] = look.color.name
  row["description"] = look.description
}

pub fn write_loss(loss: Loss) -> Row {
  var row: Row = Map()
  row["id"] = loss.id
  row["name"] = loss.name
  row["contact"] = loss.contact
  write_look(loss.look, edit row)
  row["line"] = loss.journey.line
  row["from"] = loss.journey.from
  row["to"] = loss.journey.to
  row["date"] = "{minutes.date_of(loss.journey.earliest)}"
  row["earliest"] = minutes.clock(loss.journey.earliest)
  row["latest"] = minutes.clock(loss.journey.latest)
  row
}

pub fn write_item(item: Item) -> Row {
  var row: Row = Map()
  row["id"] = item.id
  write_look(item.look, edit row)
  row["vehicle"] = item.vehicle
  row["date"] = "{minutes.date_of(item.found)}"
  row["time"] = minutes.clock(item.found)
  for topic in Topic.all {
    row[topic.name] = item.details.filter(it => it.topic == topic).map(it => it.text).join("; ")
  }

  row
}

pub fn write_run(run: Run) -> Row {
  var row: Row = Map()
  row["vehicle"] = run.vehicle
  row["line"] = run.line
  row["date"] = "{minutes.date_of(run.starts())}"
  row["stops"] = run.calls.map(call => "{minutes.clock(call.at)} {call.stop}").join(" > ")
  row
}
