import test_tabs
import ./helpers { chosen, enter, figure, open_85_mm_sheet, open_with }

with test_tabs

test "Undo's keys leave the choices alone while she's typing" {
  tab = open_with(["Headshot"])
  tab.press_in(each("Job", "Length"), "ctrl+z")
  expect chosen(tab) == ["Headshot"]
}

test "Undo and Redo step through real changes only" {
  tab = open_with(["Headshot"])
  tab.click("Headshot")
  enter(tab, "Length", "2")
  tab.click("Clear choices")
  tab.click("Undo")
  expect chosen(tab) == ["Headshot"] and tab.value("Length") == "2.00 m"
  tab.press("ctrl+z")
  expect tab.value("Length") == "5.20 m"
  tab.click("Undo")
  expect chosen(tab).is_empty() and tab.is_disabled("Undo")
  tab.click("Redo")
  expect chosen(tab) == ["Headshot"]
}

test "Undo leaves the units and the job's name alone, and a new change ends Redo" {
  tab = open_85_mm_sheet()
  for label in ["50 mm", "Feet"] { tab.click(label) }
  tab.type("Job", "Acme")
  tab.click("Undo")
  expect figure(tab, "Lens") == "85 mm" and tab.is_disabled("Undo")
  expect (tab.value("Length"), tab.value("Job")) == ("17 ft 1 in", "Acme")

  tab.press("ctrl+shift+z")
  expect figure(tab, "Lens") == "50 mm"
  tab.click("Undo")
  expect tab.is_enabled("Redo")
  tab.click("105 mm")
  expect figure(tab, "Lens") == "105 mm" and tab.is_disabled("Redo")
}
