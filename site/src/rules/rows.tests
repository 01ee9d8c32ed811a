import ./dates { on }
import ./examples { found_gloves, inbound, lost_gloves }

fn changed(take row: Row, column: Str, text: Str) -> Row {
  row[column] = text
  row
}

fn loss_with(column: Str, text: Str) -> Loss {
  read_loss(changed(write_loss(lost_gloves("C-1")), column, text))
}

fn run_with(stops: Str) -> Run {
  read_run(changed(write_run(inbound("401", on(4, "08:00"))), "stops", stops))
}

test "each record reads back from its row, even across midnight" {
  var loss = lost_gloves("C-1")
  loss.journey = Journey { ..loss.journey, earliest: on(4, "23:40"), latest: on(5, "00:20") }
  (item, run) = (found_gloves("F-1", "", on(4, "00:00")), inbound("401", on(4, "23:45")))
  expect read_loss(write_loss(loss)) == loss
  expect read_item(write_item(item)) == item
  expect read_run(write_run(run)) == run
}

test "cells are read as people write them" {
  expect loss_with("kind", " Glove ").look.kind == :gloves
  expect loss_with("color", "Gray").look.color == :grey
  expect read_item(write_item(found_gloves("F-1", " x54", on(4, "08:00")))).vehicle == "X54"
  expect loss_with("earliest", "").journey.earliest == on(4, "00:00")
  expect loss_with("latest", "").journey.latest == on(4, "23:59")
}

table Space | text: Str {
  plain     | " "
  double    | "  "
  tab       | "\t"
  new_line  | "\r\n"
  hard      | "\u{a0}"
  narrow    | "\u{202f}"
}

// Pads each cell, and gives the names that pairing compares other spaces between their words.
fn respaced(take row: Row, around: Space, between: Space) -> Row {
  for column in row.keys() {
    is_name = column is "vehicle" | "line" | "from" | "to" | "stops"
    text = (row.get(column) else "").replace(" ", if is_name { between.text } else { " " })
    row[column] = "{around.text}{text}{around.text}"
  }

  row
}

test "a tram, a line or a stop is the same however it's spaced" (around: Space, between: Space) {
  var loss = lost_gloves("C-1")
  (loss.journey.line, loss.journey.from, loss.journey.to) = ("4 T", "Töölön tulli", "Iso Roba")
  item = found_gloves("F-1", "X 54", on(4, "12:00"))
  run = Run { ..inbound("X 54", on(4, "08:00")), line: "4 T" }
  expect read_loss(respaced(write_loss(loss), around, between)) == loss
  expect read_item(respaced(write_item(item), around, between)) == item
  expect read_run(respaced(write_run(run), around, between)) == run
}

test "a claim's bad cell is named" {
  (column, text) = each(
    ("name", " "),
    ("kind", "sock"),
    ("color", "teal"),
    ("date", "1969-12-31"),
    ("earliest", "8"),
    ("latest", "07:59"),
  )
  _ = loss_with(column, text) catch bad {
    expect bad.column == column
    return
  }

  panic("the row was read")
}

test "a run needs two stops, with their times in order" {
  stops =
    each("08:00 A", "08:00 A > B", "08:00 A >", "08:10 A > 08:00 B", "23:50 A > 00:10 B > 00:05 C")
  expect run_with(stops) fails BadCell { column: "stops", .. }
}

test "no times make a run panic" (clocks: List<(u8, u8)>) {
  stops = clocks.map(((hours, mins)) => "{hours % 24}:{(mins % 60).zero_pad(2)} Stop").join(" > ")
  run = run_with(stops) catch _ { return }
  expect run.calls.size == clocks.size
}
