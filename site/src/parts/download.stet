// Gives the clerk a spreadsheet to save.
import browser
import csv

pub fn sheet(name: Str, rows: [List<Text>]) {
  var writer = csv.Writer.for_people(',')
  for row in rows { writer.write_row(row) }

  // Without the byte-order mark, Excel garbles ä and ö.
  Files.download(File(["\u{feff}", writer.take_text()], name))
}
