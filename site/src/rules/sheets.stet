// The three kinds of spreadsheet that the desk loads.
import csv
import ./desk { Desk }
import ./records { Item, Loss, Stamp }
import ./rows { BadCell, Row }
import ./runs { Run }

// A file's kind is told by the `telltale` column, which no other kind has.
pub table Sheet | label: Str    | telltale: Str | header: Str {
  claims        | "Claims"      | "name"        | "id,name,contact,kind,color,description,line,from,to,date,earliest,latest"
  items         | "Found items" | "time"        | "id,kind,color,description,vehicle,date,time,screen,marking,damage,inside,extras,other"
  runs          | "Runs"        | "stops"       | "vehicle,line,date,stops"
}

pub fn Sheet.columns(self) -> List<Text> { @header.split(',').list().map(name => Text(name)) }

pub fn Sheet.size_on(self, desk: Desk) -> Size {
  match self {
    :claims => desk.losses.size
    :items => desk.items.size
    :runs => desk.runs.size
  }
}

// Returns a sheet's lines, with its header. What's settled is left out, since it would be open
// again if the file were loaded.
pub fn Sheet.lines(self, desk: Desk) -> List<List<Text>> {
  written = match self {
    :claims => desk.losses.values().filter(it => desk.is_searching(it.id)).map(rows.write_loss)
    :items => desk.items.values().filter(it => desk.is_on_shelf(it.id)).map(rows.write_item)
    :runs => desk.runs.map(rows.write_run)
  }

  [@columns()] + written.map(row => row.values())
}

// What one file holds. `clashes` and `removed` are the ids of rows that the clerk has to be told
// were left out.
pub data Batch {
  losses: List<Loss> = [],
  items: List<Item> = [],
  runs: List<Run> = [],
  ignored_columns: List<Text> = [],
  clashes: List<Text> = [],
  removed: List<Text> = [],
}

pub data BadFile { problems: List<Text> }

// A file is taken whole or not at all. A vehicle's day with one run missing would look complete,
// and would rule out the passengers of that run.
pub fn read(text: Str) -> Batch {
  read_rows(text) catch csv.ParseError(error) {
    fail BadFile { problems: ["Line {error.line}: {error.kind.message()}."] }
  }
}

fn read_rows(text: Str) -> Batch {
  separator = csv.guess_separator(text)
  repaired = csv.repair(text, separator)
  var reader = csv.named_reader(repaired, separator)
  reader.rename_columns(name => name.trim().lower_ascii().replace("colour", "color"))
  sheet = Sheet.all.first_where(it => reader.names.has(it.telltale)) else fail BadFile {
    problems: ["Its first line doesn’t name the columns of claims, found items or runs."],
  }

  // To ignore a journey's time would let in items that were found before it.
  if sheet == :claims and reader.names.has("time") {
    fail BadFile { problems: ["Claims need “earliest” and “latest” in place of “time”."] }
  }

  unknown_columns = reader.names.filter(name => not sheet.columns().has(name))
  if sheet == :claims and not reader.names.has("earliest") and not unknown_columns.is_empty() {
    problem = "Claims need an “earliest” column, even if it’s blank, or a time could be missed."
    fail BadFile { problems: [problem] }
  }

  ignored_columns = unknown_columns.filter(name => not name.is_empty())
  var batch = Batch { ignored_columns }, problems = List<Text>(), seen = Set<Text>()
  while reader.next() {
    if reader.row.all(cell => cell.is_blank()) { continue }
    var row: Row = Map()
    for i, name in reader.names { row[name] = csv.unescape_formula(reader.row[i]) }
    name = batch.add(sheet, row) catch bad {
      problems.push("Row {reader.row_number}: “{bad.column}” {bad.problem}.")
      continue
    }

    if seen.has(name) {
      problems.push("Row {reader.row_number}: {name} is in the file twice.")
    }

    seen.add(name)
  }

  if not problems.is_empty() { fail BadFile { problems } }
  batch
}

// Returns a name for the record that no other should have.
fn Batch.add(edit self, sheet: Sheet, row: Row) -> Text fails BadCell {
  match sheet {
    :claims => {
      loss = rows.read_loss(row)
      @losses.push(loss)
      loss.id
    }
    :items => {
      item = rows.read_item(row)
      @items.push(item)
      item.id
    }
    :runs => {
      run = rows.read_run(row)
      @runs.push(run)
      run.name()
    }
  }
}

// A record whose id is on the desk already is left out, so that a file never overwrites one. So is
// one whose id has been removed, so that a file never brings one back.
pub fn Batch.new_to(self, desk: Desk) -> Batch {
  // No row goes missing. It's loaded, or it's on the desk just as written, or it's reported.
  claim every loss in @losses {
    result.losses.has(loss)
      or (desk.losses.get(loss.id) is some(it) and it == Loss { ..loss, stamp: it.stamp })
      or result.clashes.has(loss.id)
      or (desk.removed_losses.has(loss.id) and result.removed.has(loss.id))
  }

  claim every item in @items {
    result.items.has(item)
      or (desk.items.get(item.id) is some(it) and it == Item { ..item, stamp: it.stamp })
      or result.clashes.has(item.id)
      or (desk.removed_items.has(item.id) and result.removed.has(item.id))
  }

  claim every loss in result.losses {
    @losses.has(loss) and not desk.losses.has(loss.id) and not desk.removed_losses.has(loss.id)
  }

  claim every item in result.items {
    @items.has(item) and not desk.items.has(item.id) and not desk.removed_items.has(item.id)
  }

  claim result.runs == @runs

  var fresh = Batch { runs: @runs, ignored_columns: @ignored_columns }
  for loss in @losses {
    match desk.presence_of_loss_row(loss) {
      :new => fresh.losses.push(loss)
      :same => {}
      :another => fresh.clashes.push(loss.id)
      :removed => fresh.removed.push(loss.id)
    }
  }

  for item in @items {
    match desk.presence_of_item_row(item) {
      :new => fresh.items.push(item)
      :same => {}
      :another => fresh.clashes.push(item.id)
      :removed => fresh.removed.push(item.id)
    }
  }

  fresh
}

pub fn Batch.size(self) -> Int { @losses.size + @items.size + @runs.size }

pub fn Batch.add_to(self, edit desk: Desk, stamp: Stamp?) {
  fresh = @new_to(desk)
  for loss in fresh.losses { desk.put_loss(Loss { ..loss, stamp }) }
  for item in fresh.items { desk.put_item(Item { ..item, stamp }) }
  desk.put_runs(fresh.runs)
}
