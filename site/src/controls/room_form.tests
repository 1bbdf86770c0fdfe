import test_tabs { css, role }
import ../helpers {
  chosen, enter, open_85_mm_sheet, open_phone, open_ready, open_room, open_with, room_on_sheet,
}
import ../rules/room { Room }

with test_tabs

test "shrinking the room keeps every choice, and marks the conflict" {
  tab = open_ready()
  enter(tab, "Length", "4.6")
  expect tab.count(css(".unavailable[aria-pressed=true]")) == 0
  enter(tab, "Length", "459 cm")
  expect chosen(tab) == ["Head and shoulders", "105 mm", "1.36 m paper", "1.50 m gap"]
  expect tab.texts(css("#options-lens [aria-pressed=true] .complaint")) == ["Room 1 cm too short"]
}

test "a length doesn't count until it's been typed in full" {
  tab = open_ready()
  tab.type("Length", "1")
  expect tab.value("Length slider") == "520"
  enter(tab, "Length", "10")
  expect (tab.value("Length"), tab.value("Length slider")) == ("10.00 m", "1000")
}

test "a mistake is explained, and leaves the room as it was" {
  tab = open_ready()
  enter(tab, "Width", "wide")
  expect tab.texts(css("#mistake-width")) == ["Still 3.40 m. Write a length such as 4.8 m."]
  enter(tab, "Width", "340")
  expect tab.is_visible("Still 3.40 m. Enter from 1.00 m to 50.00 m.")
  expect tab.value("Width") == "3.40 m"
  tab.type("Width slider", "300")
  expect tab.value("Width") == "3.00 m" and not tab.has_text(css("body"), "Still")
}

test "in feet, a side's limits can be typed as they're given, and an inch past them can't" {
  tab = open_85_mm_sheet()
  tab.click("Feet")
  enter(tab, "Length", each("3 ft 3 in", "164 ft 1 in"))
  expect tab.texts(css("#mistake-length"))
    == ["Still 17 ft 1 in. Enter from 3 ft 4 in to 164 ft 0 in."]

  enter(tab, "Length", "164 ft 0 in")
  expect tab.value("Length") == "164 ft 0 in" and not tab.has_text(css("body"), "Still")
  enter(tab, "Width", "3 ft 4 in")
  tab.click("Metres")
  expect room_on_sheet(tab) == ["49.98 m", "1.01 m", "2.60 m"]
}

test "after a number of feet, 12 inches or more is a mistake" {
  tab = open_with([])
  for typed in ["15 ft 90", "15 90", "15 ft 12 in"] {
    tab.click("Feet")
    enter(tab, "Length", typed)
    expect tab.texts(css("#mistake-length"))
      == ["Still 17 ft 1 in. Write a length such as 15 ft 9 in."]
    tab.click("Metres")
    expect tab.value("Length") == "5.20 m" and not tab.has_text(css("body"), "Still")
  }

  for (typed, read) in [("15 ft 11.5 in", "4.86 m"), ("190 in", "4.82 m"), ("15.9", "4.84 m")] {
    tab.click("Feet")
    enter(tab, "Length", typed)
    tab.click("Metres")
    expect tab.value("Length") == read
  }
}

test "a side's unit can be typed as a word" {
  tab = open_room(600, 450, 280, ["Team of three", "50 mm", "3.56 m paper", "0.50 m gap"])
  enter(tab, "Length", "4.2 metres")
  expect tab.value("Length") == "4.20 m"
  expect tab.texts(css("#verdict strong")) == ["Room 30 cm too short."]
}

test "a comma marks thousands of millimetres, and is otherwise a decimal point" {
  tab = open_with([])
  for typed in ["4,200 mm", "4,2", "4,200", "4,200 m", "420,5 cm"] {
    enter(tab, "Length", typed)
    expect tab.value("Length") == "4.20 m"
    enter(tab, "Length", "12,500 mm")
    expect tab.value("Length") == "12.50 m"
  }
}

test "using the other wall swaps the length and the width" {
  tab = open_ready()
  tab.click("Use the other wall")
  expect ["Length", "Width", "Ceiling"].map(field => tab.value(field))
    == ["3.40 m", "5.20 m", "2.60 m"]
}

test "feet can be shown and typed, and switching back loses nothing" {
  tab = open_ready()
  tab.click("Feet")
  expect tab.value("Length") == "17 ft 1 in"
  expect chosen(tab) == ["Head and shoulders", "105 mm", "4 ft 6 in paper", "4 ft 11 in gap"]
  enter(tab, "Width", "12 6")
  tab.click("Metres")
  expect (tab.value("Length"), tab.value("Width")) == ("5.20 m", "3.81 m")
}

test "a side is read from its field just when she has typed there, however she finishes" {
  // Each side is shown as 5 ft 3 in, which is read as 1.60 m.
  tab = open_room(159, 159, 159, [])
  has_typed = each(true, false)
  tab.click("Feet")
  for (field, key) in [("Length", "enter"), ("Width", "tab"), ("Ceiling", "")] {
    if has_typed { tab.type(field, "5 ft 3 in") } else { tab.focus(field) }
    if key == "" { tab.click("Metres") } else { tab.press(key) }
  }

  for side in Side.all {
    expect tab.value(side.label) == if has_typed { "1.60 m" } else { "1.59 m" }
  }
}

test "a press lands, though leaving a side's field brings up its mistake" {
  tab = open_phone()
  tab.click("My kit")
  tab.type("Ceiling", "-1")
  button = each("Micro Four Thirds", "Headshot")
  if each(true, false) { tab.click(button) } else { tab.tap(button) }
  expect tab.attribute(role(:button, button), "aria-pressed") == "true"
  expect tab.texts(css("#mistake-height")) == ["Still 2.60 m. Write a length such as 4.8 m."]
}
