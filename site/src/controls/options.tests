import test_tabs { BrowserTab, css }
import ../helpers { chosen, open_ready, open_room, open_with, show, varied_sheets }
import ../rules/kit { prime }
import ../rules/plan { Plan }
import ../rules/setup { Framing }
import ../rules/test_kits { kit_of }
import ../rules/units { Units }

with test_tabs

test "nothing is chosen at first, and only the widest paper is ruled out" {
  tab = open_with([])
  expect chosen(tab).is_empty()
  expect tab.texts(css(".suggested strong"))
    == ["Head and shoulders", "85 mm", "1.80 m paper", "1.50 m gap"]
  expect tab.texts(css(".unavailable strong")) == ["3.56 m paper"]
  expect tab.texts(css(".complaint")) == ["Room 76 cm too narrow"]
}

test "a short lens sees past the paper, and a long one goes through the back wall" {
  tab = open_with(["Half length", "1.36 m paper", "1.50 m gap"])
  expect tab.texts(css("#options-lens .unavailable strong"))
    == ["35 mm", "50 mm", "105 mm", "135 mm", "200 mm"]

  // The view is 72 + 150 × 24 / focal length wide, and the room needs 250 + 3 × focal length.
  // At 35 mm the view also reaches 135 + 132 above the floor, and the crossbar needs 15 more.
  expect tab.texts(css("#options-lens .complaint")) == [
    "Ceiling 22 cm too low",
    "Paper 49 cm too narrow",
    "Paper 18 cm too narrow",
    "Room 45 cm too short",
    "Room 1.35 m too short",
    "Room 3.30 m too short",
  ]
}

test "an option gives every reason against it" {
  tab = open_with(["35 mm", "1.80 m paper", "1.00 m gap"])
  expect tab.attribute("Full length", "aria-description")
    == "Unavailable. Ceiling 11 cm too low. Paper 43 cm too narrow."
  expect tab.attribute("Headshot", "aria-description") == "Unavailable. Camera 36 cm too close."
}

test "pressing an unavailable option doesn't choose it" {
  tab = open_ready()
  tab.click("200 mm")
  tab.press("escape")
  expect chosen(tab) == ["Head and shoulders", "105 mm", "1.36 m paper", "1.50 m gap"]
}

test "a choice can be made twice, replaced, left open or cleared" {
  tab = open_ready()
  tab.double_click("85 mm")
  tab.click("Leave open: Framing")
  expect chosen(tab) == ["85 mm", "1.36 m paper", "1.50 m gap"]
  tab.click("Clear choices")
  expect chosen(tab).is_empty() and tab.is_disabled("Clear choices")
}

test "the whole kit is listed" {
  expect open_with([]).texts(css(".option strong")).chunks(6).map(row => row.join(", ")) == [
    "Headshot, Head and shoulders, Half length, Three-quarter, Full length, Team of three",
    "35 mm, 50 mm, 85 mm, 105 mm, 135 mm, 200 mm",
    "1.00 m paper, 1.36 m paper, 1.80 m paper, 2.18 m paper, 2.72 m paper, 3.56 m paper",
    "0.50 m gap, 0.75 m gap, 1.00 m gap, 1.50 m gap, 2.00 m gap, 2.50 m gap",
  ]
}

fn expect_options_to_follow_rules(tab: BrowserTab, plan: Plan, units: Units) {
  (choices, room) = (plan.choices, plan.room)
  options = Part.all.flat_map(part => part.options(choices, plan.kit))
  ruled_out =
    options.filter(option => not search.objections(option, choices, room, plan.kit).is_empty())
  objections = ruled_out.map(option => search.objections(option, choices, room, plan.kit))

  expect tab.texts(css(".option strong")) == options.map(option => wording.name(option, units))
  expect tab.texts(css(".unavailable strong"))
    == ruled_out.map(option => wording.name(option, units))
  expect tab.texts(css(".complaint")) == objections.flat_map(it => wording.reasons(it, units))
  expect chosen(tab) == Part.all.filter_map(part => wording.name(try choices.get(part), units))
  expect (tab.count(css(".offer, .advice")) == 0)
    == search.conflicts(choices, room, plan.kit).is_empty()
}

test "on many sheets, each option shows what the rules say of it" {
  set_time_limit(120s)
  tab = open_with([])
  for sheet in Framing.all.flat_map(varied_sheets) {
    show(tab, sheet)
    expect_options_to_follow_rules(tab, sheet.plan, sheet.units)
  }
}

test "a lens is described and suggested by its full-frame equivalent" {
  tab = open_with([])
  for label in ["My kit", "APS-C"] { tab.click(label) }

  // These are like 54, 77, 130, 161 and 207 mm.
  expect tab.texts(css("#options-lens strong + span"))[..5] == [
    "Normal, feels close",
    "Classic portrait",
    "Flattens features",
    "Flattens features",
    "Very compressed",
  ]

  expect tab.texts(css("#options-lens .suggested strong")) == ["50 mm"]
}

test "a roll is described as the narrowest sample roll that's as wide, and suggested by its width" {
  tab = open_room(900, 600, 300, [], hers: kit_of([prime(85)], [100, 103, 137, 181, 219, 273]))
  expect tab.texts(css("#options-backdrop strong + span")) == [
    "Goes on the train",
    "Goes in a taxi",
    "Goes in a hatchback",
    "Goes in an estate car",
    "Needs a van",
    "Needs a van and a friend",
  ]

  expect tab.texts(css("#options-backdrop .suggested strong")) == ["1.81 m paper"]
}
