// A small desk for the page tests, whose answers can be worked out by hand.
import json
import test_tabs { BrowserTab, css, open_blank_tab }
import ./rules/desk { Desk }
import ./rules/examples { busy_desk, found_gloves, lost_gloves, on }
import ./rules/records { Detail, Loss }

// Aino and Bo both took tram 401 on January 4. F-1 and F-2 were found on it, and F-3 on tram 402.
pub fn small_desk() -> Desk {
  var desk = busy_desk(), snowflake = found_gloves("F-2", "401", on(5, "12:00"))
  snowflake.details = [Detail { topic: :marking, text: "A white snowflake" }]
  desk.put_item(snowflake)
  desk.put_loss(Loss { ..lost_gloves("C-2"), name: "Bo" })
  desk
}

pub fn open_desk(desk: Desk, address: Str = "/") -> BrowserTab {
  tab = open_blank_tab()
  tab.visit(address)
  tab.store(:local, "desk", json.encode(desk))
  tab
}

// Returns the disposal list, and goes back to the queue.
pub fn listed_from_queue(tab: BrowserTab) -> List<Text> {
  tab.click("Disposal")
  ids = tab.texts(css("tbody td:nth-child(2)")).sorted()
  tab.click("Queue")
  ids
}

// Loads a file on the Records screen, and returns the report's lines.
pub fn load_file(tab: BrowserTab, text: Str) -> List<Text> {
  tab.add_file("a.csv", "text/csv", text.bytes)
  tab.type(css(".drop input"), "a.csv")
  tab.texts(css(".loader .alert p"))
}

// Presses "Empty the desk" or "Restore the sample" on the Records screen, and agrees.
pub fn start_over(tab: BrowserTab, button: Str) {
  tab.click(button)
  tab.click("Start over")
}
