import test_tabs { css }
import ../helpers {
  add_roll, chosen, enter, marks_on_sheet, open_ready, open_room, open_with, room_on_sheet,
}
import ../rules/kit { prime }
import ../rules/test_kits { kit_of }

with test_tabs

test "an unavailable option is drawn as it would be, while the sheet and its plan stay put" {
  tab = open_ready()
  tab.click("200 mm")
  expect tab.texts(css(".reason")) == ["Room 1.30 m too short. You'd be pushed into the back wall."]
  expect tab.texts(css("dialog .reading")) == ["0.30 m", "1.80 m", "5.80 m", "6.50 m"]
  expect tab.attribute(css(".board .photographer"), "transform") == "translate(390 0)"

  if each(true, false) { tab.press("escape") } else { tab.click("Change nothing") }
  expect tab.count(css("dialog")) == 0
  expect marks_on_sheet(tab) == ["0.30 m", "1.80 m", "3.90 m", "4.60 m"]
}

test "she can trade another choice for it" {
  tab = open_ready()
  tab.click("200 mm")
  expect tab.texts(css(".offer")) == ["Swap Head and shoulders for Headshot"]
  expect tab.texts(css(".advice")) == ["Ask for a room at least 6.50 m long."]
  expect not tab.has_text(css("dialog"), "Nothing with")
  tab.click("Swap Head and shoulders for Headshot")
  expect chosen(tab) == ["Headshot", "200 mm", "1.36 m paper", "1.50 m gap"]
  expect tab.count(css("dialog")) == 0 and tab.is_visible("Ready to tape")
}

test "she can have the widest paper on the other wall, and the other parts stay open" {
  tab = open_with([])
  tab.click("3.56 m paper")
  expect tab.texts(css(".reason"))
    == ["Room 76 cm too narrow. The stands wouldn't fit between the side walls."]
  expect tab.texts(css(".offer")) == ["Put the backdrop on the 5.20 m wall"]
  expect tab.texts(css(".advice")) == ["Ask for a room at least 4.16 m wide."]

  tab.click("Put the backdrop on the 5.20 m wall")
  expect room_on_sheet(tab) == ["3.40 m", "5.20 m", "2.60 m"] and chosen(tab) == ["3.56 m paper"]
  expect tab.texts(css(".stamp")) == ["Draft"]
  expect tab.texts(css("#kit-entries dd")) == [
    "Headshot (not yet chosen)",
    "85 mm (not yet chosen)",
    "3.56 m paper",
    "1.00 m gap (not yet chosen)",
  ]

  expect marks_on_sheet(tab) == ["0.30 m", "1.30 m", "2.40 m", "3.10 m"]
}

test "trouble that no room would mend has its reasons and a swap, but no advice" {
  tab = open_with(["Head and shoulders", "1.36 m paper", "1.50 m gap"])
  tab.click("35 mm")
  expect tab.texts(css(".reason")) == [
    "Paper 25 cm too narrow. The picture would run up to the paper's edges, or past them.",
    "Camera 10 cm too close. You'd crowd the sitter, and stretch their face.",
  ]

  expect tab.texts(css(".offer"))
    == ["Swap Head and shoulders for Half length. Swap 1.50 m gap for 0.75 m gap"]
  expect tab.count(css(".advice")) == 0
}

test "advice that changes both the room and a choice names both" {
  tab = open_with(["1.00 m paper"])
  enter(tab, "Width", "2")
  tab.click("Team of three")
  expect tab.texts(css(".advice"))
    == ["Ask for a room at least 3.32 m wide. Swap 1.00 m paper for 2.72 m paper."]
}

test "when nothing with the option fits her room, it says so and has no button" {
  tab = open_room(300, 250, 260, [])
  tab.click("200 mm")
  expect tab.texts(css(".reason strong")) == ["Room 1.00 m too short."]
  expect tab.is_visible("Nothing with 200 mm fits this room against either wall.")
  expect tab.count(css(".offer")) == 0
  expect tab.texts(css(".advice")) == ["Ask for a room at least 4.00 m long."]
}

test "a low ceiling is put down to whichever needs more, she or the paper" {
  // Under 1.60 m neither has enough, but a seated picture's paper needs only 1.78 m.
  tab = open_room(600, 340, 160, ["85 mm", "1.80 m paper", "1.00 m gap"])
  (framing, reason) = each(
    ("Head and shoulders", "Ceiling 30 cm too low. You couldn't stand up straight."),
    ("Half length", "Ceiling 66 cm too low. The paper couldn't hang high enough for the picture."),
  )
  tab.click(framing)
  expect tab.texts(css(".reason")) == [reason]
}

test "when nothing in her kit would do with the option, it leads to My kit" {
  tab = open_room(800, 500, 300, [], hers: kit_of([prime(85)], [136]))
  tab.resize(360, 640)
  tab.click("Team of three")
  expect tab.texts(css(".reason strong")) == ["Paper 1.12 m too narrow."]
  expect tab.is_visible("Nothing in your kit would do, in any room.")
  expect tab.count(css(".offer, .advice, dialog h3")) == 0

  tab.click("Open My kit")
  expect tab.count(css("dialog")) == 0 and tab.is_focused(css("#kit-toggle"))
  expect 0.0 <= tab.bounding_box("New roll").y < 560.0
  add_roll(tab, "2.72 m")
  expect tab.attribute("Team of three", "aria-description") == "Standing, landscape"
  expect chosen(tab).is_empty()
}

test "a choice that has left the kit is the first reason, and every offer swaps it" {
  tab = open_ready()
  for label in ["My kit", "Remove 1.36 m roll", "200 mm"] { tab.click(label) }
  expect tab.texts(css(".reason strong"))
    == ["1.36 m paper isn't in your kit.", "Room 1.30 m too short."]
  expect tab.texts(css("dialog :is(.offer, .advice)"))
    == ["Swap Head and shoulders for Headshot. Swap 1.36 m paper for 1.00 m paper"]

  for label in ["Change nothing", "1.36 m paper"] { tab.click(label) }
  expect tab.has_text(css("dialog"), "Nothing in your kit would do, in any room.")
}

test "while parts are open, the advice is for the setup that's drawn" {
  tab = open_room(490, 340, 300, ["Three-quarter"])
  tab.click("2.00 m gap")
  expect tab.texts(css(".reason strong")) == ["Room 10 cm too short."]
  expect tab.has_text(css("dialog"), "with Three-quarter, 50 mm, 2.18 m paper and 2.00 m gap.")
  expect tab.texts(css(".offer")) == ["Swap Three-quarter for Half length"]
  expect tab.texts(css(".advice")) == ["Ask for a room at least 5.00 m long."]

  for label in ["Change nothing", "Feet", "6 ft 7 in gap"] { tab.click(label) }
  expect tab.texts(css(".advice")) == ["Ask for a room at least 16 ft 5 in long."]

  tab.click("Change nothing")
  enter(tab, "Length", "5.00 m")
  tab.click("6 ft 7 in gap")
  expect chosen(tab) == ["Three-quarter", "6 ft 7 in gap"]
}

test "a double click on an offer doesn't go through to the option behind the dialog" {
  tab = open_ready()
  tab.resize(1280, 800)
  tiles = tab.bounding_boxes(css(".option"))
  tab.click("200 mm")
  offer = "Swap Head and shoulders for Headshot"
  expect tiles.any(tile => tile.overlaps(tab.bounding_box(offer)))
  tab.double_click(offer)
  expect chosen(tab) == ["Headshot", "200 mm", "1.36 m paper", "1.50 m gap"]
  expect tab.count(css("dialog")) == 0
}
