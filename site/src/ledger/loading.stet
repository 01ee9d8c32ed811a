// Loading spreadsheets of claims, found items and runs.
import browser
import icons { Icon }
import locale
import uploads { DropZone, FileButton }
import ../parts/download
import ../rules/sheets { Batch, Sheet }
import ../state

// A browser keeps about 5 MB for a site, and a record takes more room there than in its file.
const largest_file = 2_000_000
const most_problems_shown = 6

data Outcome { file: Text, summary: Text, problems: List<Text> = [] }

pub view Loader() {
  var outcomes = List<Outcome>()

  action load_all(files: List<File>) {
    queue if running

    @outcomes.clear()
    for file in files {
      outcome = await load(file)
      @outcomes.push(outcome)
    }
  }

  <div class="loader">
    <DropZone class="drop" on.files={load_all(value)}>
      <FileButton class="primary" accept=".csv,.tsv,text/csv" on.files={load_all(value)}>
        <Icon name={icons.file_up}/>"Load CSV files"
      </FileButton>
      <span>
        "or drop them here. Claims, found items and runs are told apart by their columns."
      </span>
    </DropZone>
    for i, outcome in @outcomes key i { <Report outcome={outcome}/> }
    <Formats/>
  </div>
}

fn load(file: File) -> Outcome {
  name = Files.name(file)
  if Files.size(file) > largest_file { return refused(name, ["It’s larger than 2 MB."]) }
  bytes = await Files.read_bytes(file) else return refused(name, ["The browser couldn’t read it."])

  // Excel in Finland saves Windows-1252 unless it's asked for UTF-8.
  text: Text = bytes.utf8() else from_windows_1252(bytes)
  batch = sheets.read(text) catch bad { return refused(name, bad.problems) }
  state.catch_up()
  (fresh, stamp) = (batch.new_to(state.desk), state.new_stamp())
  if not state.change(desk => batch.add_to(edit desk, stamp)) {
    return refused(name, ["It couldn’t be saved."])
  }

  problems = fresh.clashes.map(
    id => "{id} was left out, since the desk has a different record with that id."
  )
  Outcome { file: name, summary: summarize(batch, fresh), problems }
}

// Windows-1252 is Latin-1 but for these, which are its bytes from 0x80. A ? is one that's unused.
const windows_signs = "€?‚ƒ„…†‡ˆ‰Š‹Œ?Ž??‘’“”•–—˜™š›œ?žŸ"

fn from_windows_1252(bytes: [u8]) -> Text {
  var text = Text.from_latin1(bytes), byte: u8 = 0x80
  for sign in windows_signs.chars {
    text = text.replace(Text.from_latin1([byte]), "{sign}")
    byte += 1
  }

  text
}

fn refused(file: Str, problems: List<Text>) -> Outcome {
  Outcome { file, summary: "Nothing was loaded.", problems }
}

fn summarize(batch: Batch, fresh: Batch) -> Text {
  var summary = "Loaded {fresh.size().with_noun("row", "rows")}."
  removed = fresh.removed.size
  skipped = batch.size() - fresh.size() - removed
  if skipped > 0 {
    summary += " Skipped {skipped} whose id is on the desk already."
  }

  if removed > 0 {
    summary += " Left out {removed} that {if removed == 1 { "was" } else { "were" }} removed earlier."
  }

  if not batch.ignored_columns.is_empty() {
    summary += " Ignored {locale.list(batch.ignored_columns.map(name => "“{name}”"))}."
  }

  summary
}

view Report(outcome: Outcome) {
  shown = min(outcome.problems.size, most_problems_shown)

  <div class="alert" class.success={shown == 0} class.danger={shown > 0} role="status">
    <div>
      <p><b>"{outcome.file}:"</b> " {outcome.summary}"</p>
      for i, problem in outcome.problems[..shown] key i { <p class="problem">{problem}</p> }
      if outcome.problems.size > shown {
        <p class="problem">"And {outcome.problems.size - shown} more."</p>
      }
    </div>
  </div>
}

table advice(sheet: Sheet) -> Str {
  :claims => "They boarded between “earliest” and “latest”. Leave blank any line, stop or time that they’ve forgotten."
  :items  => "The last six columns are the details that only an owner would know. Fill in any of them."
  :runs   => "One row for each trip, with stops like “07:30 Munkkiniemi > 07:36 Meilahti”. Load a tram’s whole day."
}

view Formats() {
  <details>
    <summary>"What goes in the files"</summary>
    <div class="formats">
      for sheet in Sheet.all {
        <div class="panel">
          <h2>{sheet.label}</h2>
          <code>{sheet.columns().join(", ")}</code>
          <p>{advice(sheet)}</p>
          <button
            class="small"
            on.click={download.sheet("{sheet.name}.csv", sheet.lines(state.desk))}
          >
            <Icon name={icons.download}/>"Download {sheet.name}.csv"
          </button>
        </div>
      }
    </div>
    <p class="muted">
      "Each download has the desk’s unsettled records, to use as an example. It has none of your decisions."
    </p>
  </details>
}
