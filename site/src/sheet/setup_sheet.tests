import test_tabs { BrowserTab, css }
import ../helpers { chosen, enter, measured_mark, open_ready, open_with }
import ../rules/marks { Place }
import ../rules/units { Units }

with test_tabs

test "every figure on a finished sheet" {
  tab = open_ready()
  expect tab.texts(css(".stamp")) == ["Ready to tape"]
  expect tab.texts(css("#room-entries dd")) == ["5.20 m", "3.40 m", "2.60 m", "Upright"]
  expect tab.texts(css("#kit-entries dd"))
    == ["Head and shoulders", "105 mm", "1.36 m paper", "1.50 m gap"]
  expect tab.texts(css("td.from-wall")) == ["0.30 m", "1.80 m", "3.90 m", "4.60 m"]
  expect tab.texts(css("td.from-previous")) == ["0.30 m", "1.50 m", "2.10 m", "0.70 m"]

  // The view reaches 360 × 18 / 105 = 61.7 above the lens, and is 82.3 wide.
  expect tab.texts(css("#height-entries dd")) == ["1.70 m", "1.05 m", "1.72 m"]
  expect tab.texts(css("#clearances dd"))
    == ["60 cm spare", "1.44 m spare", "78 cm spare", "43 cm spare", "1.30 m spare"]
}

test "a draft says which parts she hasn't chosen" {
  tab = open_with(["Team of three", "50 mm"])
  expect tab.texts(css(".stamp")) == ["Draft"]
  expect tab.texts(css("#kit-entries dd"))
    == ["Team of three", "50 mm", "2.72 m paper (not yet chosen)", "0.50 m gap (not yet chosen)"]
  expect tab.is_visible("Landscape") and tab.is_visible("All three stand along this line.")
}

test "a sheet that doesn't fit says so" {
  tab = open_ready()
  enter(tab, "Length", "4.25")
  expect tab.texts(css(".stamp")) == ["Does not fit. Do not tape"]
  expect tab.texts(css("#clearances .danger")) == ["Room 35 cm too short"]
}

test "the paper's edge takes its turn among the marks, on either side of the sitter" {
  tab = open_with(["Full length", "50 mm", "1.00 m gap"])
  expect tab.texts(css("td.mark-name"))[1..3] == ["B · Sitter", "C · Paper's edge"]
  expect tab.texts(css("td.from-wall")) == ["0.30 m", "1.30 m", "1.69 m", "4.30 m", "5.00 m"]

  // The camera is at 430, and the floor comes into view 120 × 50 / 18 = 333.3 in front of it.
  enter(tab, "Ceiling", "3")
  tab.click("Three-quarter")
  tab.click("2.00 m gap")
  expect tab.texts(css("td.mark-name"))[1..3] == ["B · Paper's edge", "C · Sitter"]
  expect tab.texts(css("td.from-wall")) == ["0.30 m", "1.02 m", "2.30 m", "4.30 m", "5.00 m"]
}

fn expect_plan_to_match_sheet(tab: BrowserTab, room_length: Int) {
  names = tab.texts(css("td.mark-name"))
  places = names.filter_map(name => Place.all.first_where(place => name.ends_with(place.label)))
  measured = places.map(place => measured_mark(tab, place.name, room_length))
  expect measured.size >= 4
  expect tab.texts(css("td.from-wall")) == measured.map(cm => "{(F64(cm) / 100.0).to_fixed(2)} m")

  for units in [Units.imperial, Units.metric] {
    tab.click(units.label)
    expect tab.texts(css(".mark .place")) == tab.texts(css("td.mark-name"))
    expect tab.texts(css(".mark .reading")) == tab.texts(css("td.from-wall"))
  }
}

test "a ruler on the plan agrees with the sheet, after each option and in a room that's shrunk" {
  set_time_limit(120s)
  (part, length, width) = each(
    (Part.framing, 437, 301),
    (Part.lens, 100, 100),
    (Part.backdrop, 5000, 100),
    (Part.gap, 100, 5000),
  )
  tab = open_with([])
  enter(tab, "Ceiling", "5")
  for option in part.options() {
    for side in ["Length", "Width"] { enter(tab, side, "20") }
    tab.click(wording.name(option, :metric))
    enter(tab, "Length", "{length} cm")
    enter(tab, "Width", "{width} cm")
    expect chosen(tab) == [wording.name(option, :metric)]
    expect_plan_to_match_sheet(tab, length)
  }
}
