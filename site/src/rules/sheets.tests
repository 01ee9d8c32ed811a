import ./dates { date, january, on }
import ./example_desks { busy_desk, winter_desk }
import ./examples { found_gloves, lost_gloves }
import ./finished

test "a sheet's lines are in the order of its header, and leave out what's settled" {
  var desk = busy_desk()
  desk.confirm("C-1", "F-1", january(8))
  var copied = Desk()
  for sheet in Sheet.all {
    read(sheet.lines(desk).map(line => line.join(",")).join("\n")).add_to(edit copied, none)
  }

  expect copied.losses.values() == desk.losses.values()[1..]
  expect copied.items.values() == desk.items.values()[1..]
  expect copied.runs == desk.runs
}

test "a row clashes only if it differs from the desk's record with its id" {
  desk = busy_desk()
  items = [found_gloves("F-2", "402", on(5, "12:00")), found_gloves("F-4", "", on(5, "12:00"))]
  batch = Batch { losses: desk.losses.values(), items: desk.items.values()[..1] + items }
  expect batch.new_to(desk) == Batch { items: [items[1]], clashes: ["F-2"] }
}

test "claims whose time is headed as it is in the form aren't loaded without it" {
  text = "id,name,kind,color,date,Earliest boarding\nC-1,Aino,gloves,black,2027-01-04,18:00"
  expect read(text) fails BadFile {
    problems: ["Claims need an “earliest” column, even if it’s blank, or a time could be missed."],
  }
}

test "whatever its time's column is called, a claim never starts before that time" (drawn: Text) {
  heading = each(drawn, "Earliest", "start", "klo", "time", "")
  name = heading.replace(`"`, `""`)
  if Sheet.claims.columns().any(it => it != "earliest" and it == name.trim().lower_ascii()) {
    return
  }

  text = "id,name,kind,color,date,\"{name}\"\nC-1,Aino,gloves,black,2027-01-04,18:00"
  batch = read(text) catch _ {
    expect name.trim().lower_ascii() != "earliest"
    return
  }

  expect batch.losses.map(loss => loss.journey.earliest) == [on(4, "18:00")]
}

test "a stray space in a stop's name doesn't rule out that run's passengers" {
  var desk = busy_desk()
  stops = "08:20 Ooppera\u{a0} > 08:30 Lasipalatsi"
  read("vehicle,line,date,stops\n402,4,2027-01-04,{stops}").add_to(edit desk, none)
  expect desk.candidates(lost_gloves("C-1")).map(item => item.id) == ["F-1", "F-2", "F-3"]
}

test "any text under a header is either read or refused" (text: Text) {
  _ = read("{each(Sheet.all).header}\n{text}") catch bad {
    expect not bad.problems.is_empty()
    return
  }
}

test "a removed id is left out whatever its row says, but a claim's id doesn't bar an item" {
  var desk = winter_desk()
  desk.remove_finished(date("2026-11-21"), finished.find(desk, date("2026-11-21")))
  items = ["F-1", "C-1"].map(id => found_gloves(id, "", on(5, "12:00")))
  batch = Batch { losses: [lost_gloves("C-5"), lost_gloves("F-1")], items }
  expect batch.new_to(desk)
    == Batch { losses: [lost_gloves("F-1")], items: [items[1]], removed: ["C-5", "F-1"] }
}
