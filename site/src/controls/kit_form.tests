import json
import test_tabs { css, open_tab }
import ../helpers {
  add_lens, add_roll, chosen, kit_items, open_85_mm_sheet, open_phone, open_ready, open_room,
  options_for, room_on_sheet, show,
}
import ../rules/choices { Choices }
import ../rules/kit { prime }
import ../rules/plan { Plan }
import ../rules/room { largest_room }
import ../rules/saved_job { Job }
import ../rules/test_kits { kit_of, largest_kit }

with test_tabs

test "My kit is tucked away, and starts as the sample" {
  tab = open_tab("/")
  expect kit_items(tab).is_empty() and tab.is_visible("Full frame, 6 lenses, 6 rolls")
  tab.click("My kit")
  expect kit_items(tab).join(", ")
    == "Full frame, "
      + "35 mm prime, 50 mm prime, 85 mm prime, 105 mm prime, 135 mm prime, 200 mm prime, "
      + "1.00 m roll, 1.36 m roll, 1.80 m roll, 2.18 m roll, 2.72 m roll, 3.56 m roll"
}

test "a lens or a roll that's refused says why, and changes nothing" {
  tab = open_tab("/")
  tab.click("My kit")
  before = kit_items(tab)
  for (typed, reason) in [
    ("11", "Enter from 12 mm to 300 mm."),
    ("85.5", "Write whole millimetres, such as 85 mm or 70–200 mm."),
    ("301", "Enter from 12 mm to 300 mm."),
    ("200-70", "A zoom has two different ends, with the shorter first."),
    ("85 mm", "You already have the 85 mm prime."),
    ("70-70", "A zoom has two different ends, with the shorter first."),
  ] {
    add_lens(tab, typed)
    expect tab.texts(css("#mistake-lens")) == [reason] and tab.value("New lens") == typed
  }

  for (typed, reason) in [
    ("0.49 m", "Enter from 50 cm to 5.00 m."),
    ("wide", "Write a width such as 1.35 m or 53 in."),
    ("4 ft 50", "Write a width such as 1.35 m or 53 in."),
    ("5.01 m", "Enter from 50 cm to 5.00 m."),
    ("107 in", "You already have a roll within 2 cm of that, which is 2.72 m wide."),
  ] {
    add_roll(tab, typed)
    expect tab.texts(css("#mistake-roll")) == [reason]
  }

  expect kit_items(tab) == before and tab.is_disabled("Undo")
}

test "a refusal goes when the kit changes, and what she typed stays" {
  tab = open_85_mm_sheet()
  for label in ["Feet", "My kit"] { tab.click(label) }
  add_roll(tab, "72 in")
  expect tab.texts(css("#mistake-roll"))
    == ["You already have a roll within 2 cm of that, which is 5 ft 11 in wide."]
  tab.click("APS-C")
  expect not tab.has_text(css("#kit"), "You already have") and tab.value("New roll") == "72 in"
}

test "she can have eight lenses and eight rolls, and their options come in rising order" {
  tab = open_tab("/")
  tab.click("My kit")
  for typed in ["12", "24–300 mm"] { add_lens(tab, typed) }
  expect tab.value("New lens") == ""
  add_lens(tab, "40")
  expect tab.is_visible("Your kit holds up to 8 lenses. Remove one first.")
  expect options_for(tab, :lens)
    == [12, 24, 35, 50, 70, 85, 105, 135, 200, 300].map(mm => "{mm} mm")

  for typed in ["5", "0,509", "3"] { add_roll(tab, typed) }
  expect tab.is_visible("Your kit holds up to 8 rolls. Remove one first.")
  expect options_for(tab, :backdrop)
    == ["0.50", "1.00", "1.36", "1.80", "2.18", "2.72", "3.56", "5.00"].map(m => "{m} m paper")
}

test "in feet, a bare number is feet, and the limits that she's given can be typed" {
  tab = open_room(520, 340, 260, [], hers: kit_of([prime(85)], [136]))
  for label in ["My kit", "Feet"] { tab.click(label) }
  add_roll(tab, "17")
  expect tab.is_visible("Enter from 1 ft 8 in to 16 ft 4 in.")
  for typed in ["1 ft 8 in", "16 ft 4 in", "9"] { add_roll(tab, typed) }
  tab.click("Metres")
  expect kit_items(tab)
    == ["Full frame", "85 mm prime", "0.50 m roll", "1.36 m roll", "2.74 m roll", "4.97 m roll"]
}

test "a roll can be typed in thousands of millimetres" {
  tab = open_room(520, 340, 260, [], hers: kit_of([prime(85)], [136]))
  tab.click("My kit")
  add_roll(tab, "2,400 mm")
  expect options_for(tab, :backdrop) == ["1.36 m paper", "2.40 m paper"]
}

test "her last lens can't be removed, nor can her last roll" {
  tab = open_room(520, 340, 260, [], hers: kit_of([prime(85)], [136]))
  for label in ["My kit", "Remove 85 mm prime", "Remove 1.36 m roll"] { tab.click(label) }
  expect tab.texts(css("#kit .mistake")) == [
    "Your kit needs at least one lens. Add another first.",
    "Your kit needs at least one roll. Add another first.",
  ]

  expect kit_items(tab) == ["Full frame", "85 mm prime", "1.36 m roll"] and tab.is_disabled("Undo")
}

test "each change is one step of Undo, and leaves her room and her choices alone" {
  tab = open_ready()
  tab.click("My kit")
  (hers, room) = (chosen(tab), room_on_sheet(tab))
  tab.type("New lens", "70-200")
  tab.type("New roll", "3 m")
  var kits = List<List<Text>>()
  for label in ["APS-C", "Remove 105 mm prime", "Add lens", "Remove 1.36 m roll", "Add roll"] {
    kits.push(kit_items(tab))
    tab.click(label)
    expect not kits.has(kit_items(tab))
    expect chosen(tab) == hers and room_on_sheet(tab) == room
  }

  for earlier in kits.reversed() {
    tab.click("Undo")
    expect kit_items(tab) == earlier and chosen(tab) == hers
  }
}

test "two tabs keep each other's changes to the kit" {
  (first, second) = (open_tab("/"), open_tab("/"))
  for tab in [first, second] { tab.click("My kit") }
  add_lens(first, "24")
  second.click("APS-C")
  first.click("Remove 1.00 m roll")
  for tab in [first, second] { expect tab.is_visible("APS-C, 7 lenses, 5 rolls") }
}

test "a change that crosses with another tab's goes by the kit that's saved" {
  tab = open_tab("/")
  tab.click("My kit")
  plan = Plan { room: largest_room, choices: Choices {}, kit: kit_of([prime(85)], [136]) }
  tab.store(:unsent, "job", json.encode(Job { plan }), is_heard: false)
  tab.click("Remove 85 mm prime")
  expect kit_items(tab) == ["Full frame", "85 mm prime", "1.36 m roll"]
  expect tab.is_visible("Your kit needs at least one lens. Add another first.")
}

test "a double click removes one item, though the next takes its place" {
  tab = open_tab("/")
  tab.click("My kit")
  place = tab.bounding_box("Remove 1.36 m roll")
  tab.double_click("Remove 1.36 m roll")
  expect tab.is_visible("Full frame, 6 lenses, 5 rolls")
  expect tab.bounding_box("Remove 1.80 m roll").overlaps(place)
}

test "the largest kit can be edited on a small phone" {
  phone = open_phone()
  phone.resize(320, 640)
  show(phone, Job { plan: Plan { room: largest_room, choices: Choices {}, kit: largest_kit() } })
  for label in ["OK", "My kit", "Micro Four Thirds", "Remove 12–300 mm zoom"] { phone.tap(label) }
  expect phone.is_visible("Micro Four Thirds, 7 lenses, 8 rolls")
  expect not phone.overflows_horizontally(css("html, #kit, #kit :is(fieldset, button)"))
}
