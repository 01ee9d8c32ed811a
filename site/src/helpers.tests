// Steps that the page tests share. Their desks are in rules/example_desks.tests.
import json
import test_tabs { BrowserTab, css, open_blank_tab }
import ./rules/desk { Desk }

pub fn open_desk(desk: Desk, address: Str = "/") -> BrowserTab {
  tab = open_blank_tab()
  tab.visit(address)
  tab.store(:local, "desk", json.encode(desk))
  tab
}

// Returns the ids on the disposal list, and leaves the tab on the screen where it was.
pub fn listed(tab: BrowserTab) -> List<Text> {
  is_elsewhere = tab.address() != "/disposal"
  if is_elsewhere { tab.click("Disposal") }
  ids = tab.texts(css("tbody td:nth-child(2)")).sorted()
  if is_elsewhere { tab.back() }
  ids
}

// Chooses or drops a file on the Records screen, and returns the report's lines.
pub fn load_file(tab: BrowserTab, contents: [u8], is_dropped: Bool = false) -> List<Text> {
  tab.add_file("a.csv", "text/csv", contents)
  if is_dropped {
    tab.drop_files(css(".drop"), ["a.csv"])
  } else {
    tab.type(css(".drop input"), "a.csv")
  }

  tab.texts(css(".loader .alert p"))
}

// A file of claims for black gloves on November 10, from each one's id and name.
pub fn claims_of(claimants: [(Str, Str)]) -> Text {
  rows = claimants.map(((id, name)) => "{id},{name},gloves,black,2026-11-10")
  "id,name,kind,color,date\n{rows.join("\n")}"
}

// Presses "Empty the desk" or "Restore the sample" on the Records screen, and agrees.
pub fn start_over(tab: BrowserTab, button: Str) {
  tab.click(button)
  tab.click("Start over")
}
