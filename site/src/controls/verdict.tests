import test_tabs { BrowserTab, becomes_true, css }
import ../helpers {
  chosen, enter, figure, marks_on_sheet, measured_mark, open_85_mm_sheet, open_ready, open_room,
  open_with, options_for,
}
import ../rules/kit { prime }
import ../rules/test_kits { kit_of }

with test_tabs

test "suggestions only become choices when she says so" {
  tab = open_with(["Half length", "105 mm"])
  expect tab.texts(css("#verdict strong")) == ["2 choices still to make."]
  expect tab.has_text(css("#verdict"), "the plan shows 1.80 m paper and 1.00 m gap.")
  expect chosen(tab) == ["Half length", "105 mm"]
  tab.click("Use what's suggested")
  expect chosen(tab) == ["Half length", "105 mm", "1.80 m paper", "1.00 m gap"]
  expect tab.is_visible("It fits, with space for you to stand.")
}

test "each way out does what it says, and nothing else" {
  tab = open_ready()
  enter(tab, "Length", "4.3")
  expect tab.is_visible("See the ways out") and tab.count(css(".offer")) == 3
  expect tab.texts(css("#verdict strong")) == ["Room 30 cm too short."]
  expect tab.has_text(css("#verdict"), "Any one of these would make it fit")

  (offer, framing, lens, gap) = each(
    ("Swap Head and shoulders for Headshot", "Headshot", "105 mm", "1.50 m gap"),
    ("Swap 105 mm for 85 mm", "Head and shoulders", "85 mm", "1.50 m gap"),
    ("Swap 1.50 m gap for 1.00 m gap", "Head and shoulders", "105 mm", "1.00 m gap"),
  )
  tab.click(offer)
  expect chosen(tab) == [framing, lens, "1.36 m paper", gap] and tab.value("Length") == "4.30 m"
  expect tab.is_visible("Ready to tape") and not tab.is_visible("See the ways out")
}

test "taking a way out leaves the open parts open" {
  tab = open_with(["Head and shoulders", "105 mm"])
  enter(tab, "Length", "3.3")
  tab.click("Swap 105 mm for 85 mm")
  expect chosen(tab) == ["Head and shoulders", "85 mm"] and tab.is_visible("Draft")
}

test "a wide room can be used the other way" {
  tab = open_ready()
  enter(tab, "Width", "4.6")
  enter(tab, "Length", "3")
  tab.click("Put the backdrop on the 3.00 m wall")
  expect tab.value("Length") == "4.60 m" and tab.is_visible("Ready to tape")
}

fn expect_only_advice(tab: BrowserTab, advice: Str) {
  expect tab.has_text(css("#verdict"), "Nothing fits this room against either wall.")
  expect not tab.has_text(css("#verdict"), "Any one of these would make it fit")
  expect tab.count(css("#verdict button")) == 0 and tab.texts(css(".advice")) == [advice]
}

test "a room that's too small for anything still has a way out" {
  // The least of all is head and shoulders at 50 mm, with the narrowest paper and gap.
  tab = open_with([])
  for side in ["Length", "Width", "Ceiling"] { enter(tab, side, "1.5") }
  enter(tab, "Ceiling", "2")
  expect tab.count(css(".unavailable")) == 24
  expect_only_advice(tab, "Ask for a room at least 2.50 m long and 1.60 m wide.")
}

test "a way out that needs two swaps names each" {
  tab = open_ready()
  enter(tab, "Width", "2")
  enter(tab, "Length", "2.57")
  tab.click("Swap 105 mm for 50 mm. Swap 1.50 m gap for 0.50 m gap")
  expect chosen(tab) == ["Head and shoulders", "50 mm", "1.36 m paper", "0.50 m gap"]
}

test "a room that would do with the other wall and a swap isn't given up" {
  tab = open_ready()
  enter(tab, "Width", "4.2")
  enter(tab, "Length", "2.4")
  expect tab.texts(css(".offer")) == [
    "Put the backdrop on the 2.40 m wall. Swap Head and shoulders for Headshot",
    "Put the backdrop on the 2.40 m wall. Swap 105 mm for 85 mm",
    "Put the backdrop on the 2.40 m wall. Swap 1.50 m gap for 1.00 m gap",
  ]

  expect tab.texts(css(".advice")) == ["Ask for a room at least 4.60 m long."]
  tab.click("Put the backdrop on the 2.40 m wall. Swap 105 mm for 85 mm")
  expect chosen(tab) == ["Head and shoulders", "85 mm", "1.36 m paper", "1.50 m gap"]
  expect tab.value("Length") == "4.20 m" and tab.is_visible("Ready to tape")
}

test "a seated headshot doesn't fit under a ceiling that she can't stand under" {
  choices: List<Text> = ["Headshot", "200 mm", "1.36 m paper", "0.50 m gap"]
  tab = open_room(600, 340, 160, choices)
  expect tab.texts(css("#verdict strong")) == ["Ceiling 30 cm too low."]
  expect tab.texts(css(".stamp")) == ["Does not fit. Do not tape"]
  expect chosen(tab) == choices and tab.count(css(".unavailable")) == 24
  expect_only_advice(tab, "Ask for a room at least 1.90 m high.")

  enter(tab, "Ceiling", "1.89")
  expect tab.texts(css("#verdict strong")) == ["Ceiling 1 cm too low."]
  expect figure(tab, "Overhead") == "Ceiling 1 cm too low"

  enter(tab, "Ceiling", "1.90")
  expect tab.texts(css(".stamp")) == ["Ready to tape"]
  expect figure(tab, "Overhead") == "0 cm spare"
  expect figure(tab, "Crossbar height, at least") == "1.46 m"
}

test "the ceiling is measured against the paper when that needs more than she does" {
  tab = open_room(600, 340, 180, ["Half length", "85 mm", "1.80 m paper", "1.00 m gap"])
  expect tab.texts(css("#verdict strong")) == ["Ceiling 46 cm too low."]
  expect_only_advice(tab, "Ask for a room at least 2.26 m high.")
  expect tab.attribute("Head and shoulders", "aria-description")
    == "Unavailable. Ceiling 10 cm too low."
}

test "a larger room is only advice, and pressing it leaves the room that she measured" {
  tab = open_room(430, 340, 260, ["Head and shoulders", "105 mm", "1.36 m paper", "1.50 m gap"])
  expect tab.texts(css("#verdict button")) == [
    "Swap Head and shoulders for Headshot",
    "Swap 105 mm for 85 mm",
    "Swap 1.50 m gap for 1.00 m gap",
  ]

  expect tab.texts(css("#verdict ul + p.advice")) == ["Ask for a room at least 4.60 m long."]
  before = tab.screen()
  tab.click(css(".advice"))
  expect tab.screen() == before
}

test "while parts are open, the advice names the side that the verdict does" {
  tab = open_room(390, 270, 280, ["Half length", "1.50 m gap"])
  expect tab.texts(css("#verdict strong")) == ["Room 10 cm too short."]
  expect tab.texts(css(".advice")) == ["Ask for a room at least 4.00 m long."]
}

test "advice in feet is rounded up, so that typing it in is enough" {
  tab = open_room(458, 340, 260, ["Head and shoulders", "105 mm", "1.36 m paper", "1.50 m gap"])
  tab.click("Feet")
  expect tab.texts(css(".advice")) == ["Ask for a room at least 15 ft 2 in long."]
  enter(tab, "Length", "15 ft 2 in")
  expect tab.is_visible("Ready to tape")
}

test "advice only names swaps when no room suits her choices, and nothing fits hers" {
  tab = open_room(200, 140, 260, ["Headshot", "50 mm", "1.00 m paper", "0.50 m gap"])
  expect_only_advice(
    tab,
    "Ask for a room at least 2.50 m long and 1.60 m wide. Swap Headshot for Head and shoulders.",
  )

  enter(tab, "Length", "2.50 m")
  enter(tab, "Width", "1.60 m")
  expect tab.count(css(".advice")) == 0
  tab.click("Swap Headshot for Head and shoulders")
  expect tab.is_visible("Ready to tape")
}

test "typing an advised size is enough, even if the room was already shown as that" {
  tab = open_room(300, 159, 260, ["Head and shoulders", "50 mm", "1.00 m paper", "0.50 m gap"])
  tab.click("Feet")
  expect tab.texts(css(".advice")) == ["Ask for a room at least 5 ft 3 in wide."]
  expect tab.value("Width") == "5 ft 3 in"
  enter(tab, "Width", "5 ft 3 in")
  expect tab.is_visible("Ready to tape")
}

test "a camera that makes her setup too long is an ordinary conflict" {
  choices: List<Text> = ["Head and shoulders", "85 mm", "1.80 m paper", "1.00 m gap"]
  tab = open_85_mm_sheet(length: 430)
  for label in ["My kit", "APS-C"] { tab.click(label) }
  expect chosen(tab) == choices and tab.texts(css("#verdict strong")) == ["Room 31 cm too short."]
  expect tab.texts(css("#verdict :is(button, .advice)")) == [
    "Swap Head and shoulders for Headshot",
    "Swap 85 mm for 50 mm",
    "Swap 1.00 m gap for 0.50 m gap",
    "Ask for a room at least 4.61 m long.",
  ]

  tab.click("Undo")
  expect tab.attribute(css("#kit .cameras button", text: "Full frame"), "aria-pressed") == "true"
  expect tab.is_visible("Ready to tape")
}

test "a lens that leaves the kit stays chosen and drawn, until she swaps it" {
  choices: List<Text> = ["Head and shoulders", "85 mm", "1.36 m paper", "1.00 m gap"]
  tab = open_room(520, 340, 260, choices, hers: kit_of([prime(50), prime(85), prime(200)], [136]))
  for label in ["My kit", "Remove 85 mm prime"] { tab.click(label) }
  expect chosen(tab) == choices and options_for(tab, :lens) == ["50 mm", "85 mm", "200 mm"]
  expect measured_mark(tab, "camera", room_length: 520) == 300
  expect tab.texts(css("#verdict strong")) == ["85 mm isn't in your kit."]
  expect tab.texts(css(".stamp")) == ["Does not fit. Do not tape"]
  first_reasons = tab.texts(css(":is(#options-framing, #options-gap) strong + .complaint"))
  expect first_reasons.count(reason => reason == "85 mm isn't in your kit") == 12
  expect tab.attribute("Full length", "aria-description")
    == "Unavailable. 85 mm isn't in your kit. Room 1.90 m too short. Paper 47 cm too narrow."
  expect tab.texts(css("#verdict :is(button, .advice)")) == ["Swap 85 mm for 50 mm"]

  tab.click("Swap 85 mm for 50 mm")
  expect marks_on_sheet(tab) == ["0.30 m", "1.30 m", "2.30 m", "3.00 m"]
  expect options_for(tab, :lens) == ["50 mm", "200 mm"]
  for _ in 0..2 { tab.click("Undo") }
  expect chosen(tab) == choices and tab.is_visible("Ready to tape")
}

test "a roll that has left the kit is good again once she adds it back" {
  tab = open_ready()
  for label in ["My kit", "Remove 1.36 m roll"] { tab.click(label) }
  expect tab.texts(css("#verdict strong")) == ["1.36 m paper isn't in your kit."]
  enter(tab, "New roll", "1.36")
  expect tab.is_visible("Ready to tape")
}

test "a swap between rolls that look the same in feet tells them apart" {
  tab = open_ready()
  for label in ["My kit", "Remove 1.36 m roll", "Remove 1.00 m roll", "Feet"] { tab.click(label) }
  enter(tab, "New roll", "4 ft 6 in")
  expect tab.texts(css(".offer")) == ["Swap 1.36 m paper for 1.37 m paper"]
}

test "advice goes by her kit, though the sample would fit" {
  tab = open_room(300, 300, 260, [], hers: kit_of([prime(135)], [272]))
  expect_only_advice(tab, "Ask for a room at least 3.19 m long and 3.32 m wide.")
}

test "when her kit suits no room, the verdict says so, and its one button opens My kit" {
  tab = open_room(800, 500, 300, [], hers: kit_of([prime(24)], [100]))
  tab.resize(each(360, 1280), 640)
  expect tab.count(css(".option")) == 14 and tab.count(css(".unavailable")) == 14
  expect tab.texts(css("#verdict strong")) == ["Paper 8 cm too narrow. Camera 32 cm too close."]
  expect tab.has_text(css("#verdict"), "Nothing in your kit would do, in any room.")
  expect tab.texts(css("#verdict :is(button, .advice)")) == ["Open My kit"]
  tab.click("Open My kit")
  expect tab.is_focused(css("#kit-toggle"))
  expect becomes_true(2s, () => 0.0 <= tab.bounding_box("New roll").y < 560.0)
}
