// Small pieces of text that several screens share.
import locale
import ../rules/minutes { Minute }
import ../rules/pairing { Miss }
import ../rules/records { Item, Look }
import ../rules/runs { Journey }
import ../rules/strict { Term }

// Such as "Thu Jan 7".
pub fn day(minute: Minute) -> Text {
  date = minutes.date_of(minute)
  "{locale.date(date, :short_weekday)} {locale.date(date, :month_and_day)}"
}

pub fn moment(minute: Minute) -> Text { "{day(minute)}, {minutes.clock(minute)}" }

pub fn window(journey: Journey) -> Text {
  "{moment(journey.earliest)}–{minutes.clock(journey.latest)}"
}

pub fn route(journey: Journey) -> Text {
  match (journey.from, journey.to) {
    ("", "") => "Stops not remembered"
    (from, "") => "From {from}"
    ("", to) => "To {to}"
    (from, to) => "{from} → {to}"
  }
}

pub fn place(item: Item) -> Text {
  if item.vehicle.is_empty() { "Tram not known" } else { "Tram {item.vehicle}" }
}

pub table failure(failed: Miss) -> Str {
  :kind  => "Another kind"
  :color => "Another color"
  :tram  => "Its tram is ruled out"
  :week  => "Found over a week later"
  :words => "No word in common"
}

pub view Failures(failed: [Miss]) {
  for miss in failed { <span class="badge warning">{failure(miss)}</span> }
}

pub fn describe(look: Look) -> Text {
  if look.description.is_empty() { look.title() } else { "{look.title()}, “{look.description}”" }
}

// A line has the same one of seven colors wherever it's drawn.
pub fn line_color(line: Str) -> Int { line.bytes.sum(byte => Int(byte)) % 7 }

pub view LineBadge(line: Str) {
  if not line.is_empty() {
    <span class="line-badge line-{line_color(line)}">
      <span class="sr-only">"Line "</span>{line}
    </span>
  }
}

// Draws a text with some of its words marked.
pub view Marked(text: Str, marked: [Term]) {
  for i, stretch in strict.mark(text, marked) key i {
    if stretch.is_marked { <mark>{stretch.text}</mark> } else { {stretch.text} }
  }
}
