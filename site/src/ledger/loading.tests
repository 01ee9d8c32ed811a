import test_tabs { css, open_tab }
import ../helpers { claims_of, load_file, open_desk }
import ../rules/desk { Desk }
import ../rules/example_desks { small_desk }

with test_tabs

test "the sample can be downloaded, and loaded onto an empty desk" {
  tab = open_tab("/records")
  (counts, queue_size) = (tab.texts(css("[role=tab]")), tab.texts(css("[aria-label=Queue] .count")))
  tab.click("What goes in the files")
  for sheet in Sheet.all { tab.click("Download {sheet.name}.csv") }
  tab.click("Empty the desk")
  tab.click("Start over")
  expect tab.texts(css("[role=tab]")) == ["Claims (0)", "Found items (0)", "Runs (0)"]
  for file in tab.downloads() { _ = load_file(tab, file.body, is_dropped: true) }
  expect tab.texts(css("[role=tab]")) == counts and counts[2] == "Runs (600)"
  expect tab.texts(css("[aria-label=Queue] .count")) == queue_size
}

test "a Finnish spreadsheet is read, with its semicolons, dates and Latin-1" {
  tab = open_desk(Desk(), address: "/records")
  head = "ID;Name;Kind;Colour;Date;Earliest;Shelf\r\nC-7;M"
  file = concat([head, [0xe4], "ki;glove;Black;4.1.2027;8.05;\r\n;;;;;;\r\n"])
  expect load_file(tab, file, is_dropped: true) == ["a.csv: Loaded 1 row. Ignored “shelf”."]
  expect tab.has_text(css("tbody"), "Mäki") and tab.has_text(css("tbody"), "2027-01-04 08:05")
}

test "Excel's own letters and signs, which Latin-1 lacks, are read too" {
  tab = open_desk(Desk(), address: "/records")
  name = concat([[0x8a], "imon O", [0x92], "Neill ", [0x80, 0x96, 0x9f]])
  file = concat(["id;kind;color;date;name\r\nC-7;hat;red;4.1.2027;", name])
  _ = load_file(tab, file, is_dropped: true)
  expect tab.texts(css("tbody td:nth-child(2)")) == ["Šimon O’Neill €–Ÿ"]
}

test "a file never overwrites a record" {
  tab = open_desk(small_desk(), address: "/records")
  file = "id,name,kind,color,date\nC-1,Eve,hat,red,2027-01-04\nC-3,Cy,hat,red,2027-01-04"
  expect load_file(tab, file, is_dropped: true) == [
    "a.csv: Loaded 1 row. Skipped 1 whose id is on the desk already.",
    "C-1 was left out, since the desk has a different record with that id.",
  ]
  expect tab.is_visible("Aino") and tab.is_visible("Cy")
}

test "a claim that's left out, since one added by hand has taken its id, is named" {
  tab = open_desk(small_desk(), address: "/records")
  tab.click("New claim")
  tab.type("Name", "Cy")
  tab.click("Save")
  _ = load_file(tab, "id,name,kind,color,date\nC-3,Dana,hat,red,2027-01-04", is_dropped: true)
  expect tab.texts(css(".alert.danger .problem"))
    == ["C-3 was left out, since the desk has a different record with that id."]
}

test "a row is warned of only while its record reads differently" {
  file = claims_of([("C-1", "Aino")])
  tab = open_desk(Desk(), address: "/records")
  _ = load_file(tab, file)
  skipped: Text = "a.csv: Loaded 0 rows. Skipped 1 whose id is on the desk already."
  warning: Text = "C-1 was left out, since the desk has a different record with that id."
  for name in ["Aino V", "Aino"] {
    tab.click("Correct C-1")
    tab.type("Name", name)
    tab.click("Save")
    expect load_file(tab, file) == if name == "Aino" { [skipped] } else { [skipped, warning] }
  }
}

test "a file with a mistake loads nothing, and says where the mistake is" {
  good = "vehicle,line,date,stops\n7,4,2027-01-04,08:00 A > 08:10 B\n"
  (text, problem) = each(
    ("{good}7,4,soon,09:00 A > 09:10 B", "Row 3: “date” has to be like 2027-01-08 or 8.1.2027."),
    (
      "{good}7,9,4.1.2027,8:00 C > 8:10 D",
      "Row 3: tram 7 at 08:00 on 2027-01-04 is in the file twice.",
    ),
    ("{good}\"7", "Line 3: a quote isn't closed."),
    ("id,name,time", "Claims need “earliest” and “latest” in place of “time”."),
    ("a,b\n1,2", "Its first line doesn’t name the columns of claims, found items or runs."),
    ("", "Its first line doesn’t name the columns of claims, found items or runs."),
  )
  tab = open_desk(Desk(), address: "/records")
  _ = load_file(tab, text, is_dropped: true)
  expect tab.texts(css(".problem")) == [problem]
  expect tab.is_visible("Runs (0)")
}

test "starting over asks first, and can be undone" {
  tab = open_desk(small_desk(), address: "/records")
  tab.click("Restore the sample")
  tab.click("Cancel")
  expect tab.is_visible("Claims (2)")
  tab.click("Restore the sample")
  tab.click("Start over")
  expect tab.is_visible("Claims (11)")
  tab.click("Undo")
  expect tab.is_visible("Claims (2)")
}
