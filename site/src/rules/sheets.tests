import ./examples { busy_desk, january }

test "a sheet's lines are in the order of its header, and leave out what's settled" {
  var desk = busy_desk()
  desk.confirm("C-1", "F-1", january(8))
  var copied = Desk()
  for sheet in Sheet.all {
    read(sheet.lines(desk).map(line => line.join(",")).join("\n")).add_to(edit copied)
  }

  expect copied.losses.values() == desk.losses.values()[1..]
  expect copied.items.values() == desk.items.values()[1..]
  expect copied.runs == desk.runs
}

test "any text under a header is either read or refused" (text: Text) {
  _ = read("{each(Sheet.all).header}\n{text}") catch bad {
    expect not bad.problems.is_empty()
    return
  }
}
