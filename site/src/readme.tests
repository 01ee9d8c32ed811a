// The example in README.md, step by step.
import test_tabs { css, open_tab, wait }
import ./helpers { load_file, start_over }

with test_tabs

const runs = """
  vehicle,line,date,stops
  401,4,2027-01-04,08:10 Ooppera > 08:20 Lasipalatsi
  401,10,2027-01-04,09:00 Kirurgi > 09:30 Ruskeasuo
  402,4,2027-01-04,09:10 Ooppera > 09:20 Lasipalatsi
  """

const claims = """
  id,name,contact,kind,color,line,from,to,date,earliest,latest
  C-1,Aino,aino@example.com,gloves,black,4,Ooppera,Lasipalatsi,2027-01-04,08:00,08:30
  """

const items = """
  id,kind,color,vehicle,date,time,marking
  F-1,gloves,black,401,2027-01-04,09:15,White snowflake
  F-2,gloves,black,401,2027-01-04,12:00,Red reindeer
  F-3,gloves,black,402,2027-01-04,10:00,Blue anchor
  """

test "three files, a question and a reply lead to Aino's pickup notice" {
  tab = open_tab("/records")
  start_over(tab, "Empty the desk")
  for file in [runs, claims, items] { _ = load_file(tab, file) }
  tab.click("Queue")
  expect tab.texts(css(".heap .code")) == ["F-1", "F-2"] and tab.is_visible("Found · F-1")
  tab.click("Ask")
  expect tab.copied() == "Is there any lettering, picture or pattern on it? If so, what and where?"
  tab.type("Their reply", "A red reindeer")
  tab.click("Save reply")
  expect tab.is_visible("Found · F-2")
  expect tab.texts(css(".secret .success")) == ["The reply has 2 of its 2 key words."]
  for label in ["Confirm", "Pickups"] { tab.click(label) }
  expect tab.texts(css(".letter > p")) == [
    "Dear Aino,",
    "We believe that we have the gloves that you lost on 4.1.2027.",
    "Please bring this notice and proof of identity to the lost property desk, and ask for item F-2.",
    "Claim C-1, notice issued 1.3.2027.",
  ]
  wait(1s)
  tab.click("Hand over to Aino")
  expect tab.is_visible("F-2 is back with Aino.")
}
