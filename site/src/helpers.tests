// Steps that the page tests share. Their desks are in rules/example_desks.tests.
import json
import test_tabs { BrowserTab, css, open_blank_tab }
import ./rules/desk { Desk }

pub fn open_desk(desk: Desk, address: Str = "/") -> BrowserTab {
  tab = open_blank_tab()
  tab.visit(address)
  tab.store(:local, "desk", json.encode(desk))
  tab
}

// Returns the disposal list, and goes back to the queue.
pub fn listed_from_queue(tab: BrowserTab) -> List<Text> {
  tab.click("Disposal")
  ids = tab.texts(css("tbody td:nth-child(2)")).sorted()
  tab.click("Queue")
  ids
}

// Loads a file on the Records screen, and returns the report's lines.
pub fn load_file(tab: BrowserTab, text: Str) -> List<Text> {
  tab.add_file("a.csv", "text/csv", text.bytes)
  tab.type(css(".drop input"), "a.csv")
  tab.texts(css(".loader .alert p"))
}

// Presses "Empty the desk" or "Restore the sample" on the Records screen, and agrees.
pub fn start_over(tab: BrowserTab, button: Str) {
  tab.click(button)
  tab.click("Start over")
}
