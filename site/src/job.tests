import test_tabs { css, open_tab }
import ./helpers { chosen, enter, open_ready, open_with }

with test_tabs

test "the sheet is still there in the morning, conflict and all" {
  tab = open_ready()
  tab.type("Job", "Acme, room 4")
  enter(tab, "Length", "3.05")
  tab.click("Feet")
  tab.reload()
  expect (tab.value("Job"), tab.value("Length")) == ("Acme, room 4", "10 ft 0 in")
  expect chosen(tab) == ["Head and shoulders", "105 mm", "4 ft 6 in paper", "4 ft 11 in gap"]
  expect tab.is_visible("Does not fit. Do not tape")
}

test "two tabs keep each other's choices, and say that they've changed" {
  (first, second) = (open_tab("/"), open_tab("/"))
  first.click("Headshot")
  second.click("135 mm")
  first.click("1.00 m gap")
  for tab in [first, second] {
    expect chosen(tab) == ["Headshot", "135 mm", "1.00 m gap"]
    expect tab.is_visible("This sheet was changed in another tab.")
  }
}

test "a saved room that's impossible gives way to the sample" {
  tab = open_with([])
  tab.store(:local, "job", `{"plan":{"room":{"length":0,"width":300,"height":250},"choices":{}}}`)
  tab.reload()
  expect tab.value("Length") == "5.20 m"
}
