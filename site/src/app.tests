import test_tabs { css, open_tab, wait }
import ./helpers { open_desk }
import ./rules/example_desks { small_desk }

with test_tabs

test "saved text that can't be read is reported" {
  tab = open_desk(small_desk())
  expect tab.count(css(".alert")) == 0
  tab.store(:local, "desk", "junk")
  tab.reload()
  expect tab.has_text(css(".alert"), "couldn’t be read")
}

test "with storage full, the clerk is told, and nothing is promised" {
  tab = open_desk(small_desk())
  tab.set_storage_full(true)
  for _ in 0..2 {
    tab.click("Confirm")
    wait(1s)
  }

  expect tab.has_text(
    css(".toasts"),
    "To make room, remove old runs or finished records under Records.",
  )
  tab.click("Pickups")
  expect tab.texts(css(".letter h2")) == []
}

test "an unknown address leads back to the queue" {
  tab = open_desk(small_desk(), address: "/nowhere")
  tab.click("Go back to the queue.")
  expect tab.is_visible("Is this Aino’s?")
}

test "random clicking and typing breaks nothing" {
  set_time_limit(120s)
  open_desk(small_desk(), address: each("/", "/trams", "/disposal", "/records"))
    .run_random_steps(40)
}

test "every screen fits a phone" {
  set_time_limit(120s)
  tab = open_tab("/")
  tab.resize(360, 740)
  tab.click("Confirm")
  for screen in ["Queue", "Trams", "Pickups", "Disposal", "Records"] {
    tab.click(screen)
    expect not tab.overflows_horizontally(css("html"))
  }
}
