import test_tabs { BrowserTab, css }
import ../helpers {
  add_lens, add_roll, chosen, enter, figure, marks_on_sheet, measured_mark, number, numbers,
  open_85_mm_sheet, open_ready, open_room, open_with, options_for, plan_factor, show, varied_sheets,
}
import ../rules/choices { Choices }
import ../rules/kit { prime, sample_kit }
import ../rules/marks { Place, tape_marks }
import ../rules/plan { Plan }
import ../rules/round_marks { sheet_layout }
import ../rules/setup { Framing }
import ../rules/test_kits { kit_of }
import ../rules/units { Units }

with test_tabs

test "every figure on a finished sheet" {
  tab = open_ready()
  expect tab.texts(css(".stamp")) == ["Ready to tape"]
  expect tab.texts(css("#room-entries dd"))
    == ["5.20 m", "3.40 m", "2.60 m", "Full frame", "Upright"]
  expect tab.texts(css("#kit-entries dd"))
    == ["Head and shoulders", "105 mm", "1.36 m paper", "1.50 m gap"]
  expect marks_on_sheet(tab) == ["0.30 m", "1.80 m", "3.90 m", "4.60 m"]
  expect tab.texts(css("td.from-previous")) == ["0.30 m", "1.50 m", "2.10 m", "0.70 m"]

  // The view reaches 360 × 18 / 105 = 61.7 above the lens, and is 82.3 wide.
  expect tab.texts(css("#height-entries dd")) == ["1.70 m", "1.05 m", "1.72 m"]
  expect tab.texts(css("#clearances dd"))
    == ["60 cm spare", "1.44 m spare", "70 cm spare", "43 cm spare", "1.30 m spare"]
}

test "each figure is under the right heading, with the right instruction" {
  tab = open_ready()
  expect tab.texts(css(".marks th")) == ["Mark", "From wall", "From last", "Instruction"]
  expect tab.texts(css("td.instruction")) == [
    "Hang the paper above this line.",
    "Centre the stool on the mark.",
    "Hold the middle of the lens above the mark.",
    "Clear the furniture as far as here.",
  ]

  expect tab.texts(css("#room-entries dt"))
    == ["Room length", "Room width", "Room height", "Camera", "Camera held"]
  expect tab.texts(css("#height-entries dt"))
    == ["Centre line, from a side wall", "Lens height, held level", "Crossbar height, at least"]
  expect tab.texts(css("#clearances dt"))
    == ["Behind you", "Across the room", "Overhead", "Across the paper", "Camera to sitter"]
  for words in ["70 cm to stand", "30 cm round", "10 cm above", " 5 cm of paper", "80 cm between"] {
    expect tab.has_text(css(".allowances"), words)
  }
}

test "the small print gives the least ceiling" {
  tab = open_ready()
  expect tab.has_text(css(".allowances"), "a ceiling of 1.90 m to stand under")
  tab.click("Feet")
  expect tab.has_text(css(".allowances"), "a ceiling of 6 ft 3 in to stand under")
}

test "in feet, the small print rounds each allowance up" {
  tab = open_85_mm_sheet()
  tab.click("Feet")
  small_print = "What's spare is on top of 2 ft 4 in to stand in, 1 ft 0 in round each stand, "
    + "a ceiling of 6 ft 3 in to stand under (or 4 in above the crossbar, if that's higher), "
    + "2 in of paper past each edge of the picture, and 2 ft 8 in between the camera and the sitter."
  expect tab.texts(css(".allowances")) == [small_print]
}

test "a draft says which parts she hasn't chosen" {
  tab = open_with(["Team of three", "50 mm"])
  expect tab.texts(css(".stamp")) == ["Draft"]
  expect tab.texts(css("#kit-entries dd"))
    == ["Team of three", "50 mm", "2.72 m paper (not yet chosen)", "0.50 m gap (not yet chosen)"]
  expect tab.is_visible("Landscape") and tab.is_visible("All three stand along this line.")
}

test "a sheet that doesn't fit says so" {
  tab = open_ready()
  enter(tab, "Length", "4.25")
  expect tab.texts(css(".stamp")) == ["Does not fit. Do not tape"]
  expect tab.texts(css("#clearances .danger")) == ["Room 35 cm too short"]
}

test "an exact fit is no fault, and rounding to inches never flatters a clearance" {
  // In centimetres, these are 0, 144, -1, 43 and 130.
  tab = open_ready()
  enter(tab, "Length", "4.6")
  enter(tab, "Ceiling", "1.89")
  tab.click("Feet")
  expect tab.texts(css("#clearances dd")) == [
    "0 in spare",
    "4 ft 8 in spare",
    "Ceiling 1 in too low",
    "1 ft 4 in spare",
    "4 ft 3 in spare",
  ]
}

test "the paper's edge takes its turn among the marks, on either side of the sitter" {
  tab = open_with(["Full length", "50 mm", "1.00 m gap"])
  expect tab.texts(css("td.mark-name"))
    == ["A · Backdrop", "B · Sitter", "C · Paper's edge", "D · Camera", "E · Keep clear"]
  expect marks_on_sheet(tab) == ["0.30 m", "1.30 m", "1.70 m", "4.30 m", "5.00 m"]

  // The camera is at 430, and the floor comes into view 120 × 50 / 18 = 333.3 in front of it.
  enter(tab, "Ceiling", "3")
  tab.click("Three-quarter")
  tab.click("2.00 m gap")
  expect tab.texts(css("td.mark-name"))
    == ["A · Backdrop", "B · Paper's edge", "C · Sitter", "D · Camera", "E · Keep clear"]
  expect marks_on_sheet(tab) == ["0.30 m", "1.05 m", "2.30 m", "4.30 m", "5.00 m"]
}

fn expect_plan_to_match_sheet(tab: BrowserTab, room_length: Int) {
  names = tab.texts(css("td.mark-name"))
  places = names.filter_map(name => Place.all.first_where(place => name.ends_with(place.label)))
  measured = places.map(place => measured_mark(tab, place.name, room_length))
  expect measured.size >= 4
  expect marks_on_sheet(tab) == measured.map(cm => "{(F64(cm) / 100.0).to_fixed(2)} m")

  for units in [Units.imperial, Units.metric] {
    tab.click(units.label)
    expect tab.texts(css(".mark .place")) == tab.texts(css("td.mark-name"))
    expect tab.texts(css(".mark .reading")) == marks_on_sheet(tab)
  }
}

test "a ruler on the plan agrees with the sheet, after each option and in a room that's shrunk" {
  set_time_limit(120s)
  (part, length, width) = each(
    (Part.framing, 437, 301),
    (Part.lens, 100, 100),
    (Part.backdrop, 5000, 100),
    (Part.gap, 100, 5000),
  )
  tab = open_with([])
  enter(tab, "Ceiling", "5")
  for option in part.options(Choices {}, sample_kit) {
    for side in ["Length", "Width"] { enter(tab, side, "20") }
    tab.click(wording.name(option, :metric))
    enter(tab, "Length", "{length} cm")
    enter(tab, "Width", "{width} cm")
    expect chosen(tab) == [wording.name(option, :metric)]
    expect_plan_to_match_sheet(tab, length)
  }
}

// The people, the paper and the field of view stand on the marks that the ruler finds.
fn expect_kit_on_marks(tab: BrowserTab, plan: Plan) {
  (length, setup) = (plan.room.length, plan.shown_setup())
  factor = plan_factor(tab, length)
  middle = number(tab, ".floor", "y") + F64(plan.room.width / 2) * factor
  placed = numbers(tab, ".floor-kit", "transform")
  for at, wanted in [number(tab, ".floor", "x"), middle, factor] {
    expect (placed[at] - wanted).abs() < 1e-9
  }

  expect (number(tab, ".floor", "height") / factor).round() == F64(plan.room.width)

  paper = F64(measured_mark(tab, "backdrop", length))
  camera = F64(measured_mark(tab, "camera", length))
  half_view = F64(sheet_layout(setup, plan.room, plan.status()).view_width) / 2.0
  expect numbers(tab, ".field-of-view", "points")
    == [camera, 0.0, paper, -half_view, paper, half_view]
  expect numbers(tab, ".photographer", "transform") == [camera, 0.0]
  sitter = measured_mark(tab, "sitter", length)
  expect tab.count(css(".sitter[transform='translate({sitter} 0)']")) == 1
  expect far_edge(tab, ".paper") == paper
  expect number(tab, ".paper", "height") == F64(setup.backdrop.width)
  expect far_edge(tab, ".standing-space") == F64(measured_mark(tab, "standing_limit", length))
  expect tab.count(css(".sweep")) == tab.count(css(".mark-paper_edge"))
}

fn far_edge(tab: BrowserTab, selector: Str) -> F64 {
  number(tab, selector, "x") + number(tab, selector, "width")
}

fn expect_proved_figures(tab: BrowserTab, plan: Plan, units: Units) {
  setup = plan.shown_setup()
  layout = sheet_layout(setup, plan.room, plan.status())
  marks = tape_marks(layout)

  expect tab.texts(css(".stamp")) == [stamp(plan.status())]
  expect marks_on_sheet(tab) == marks.map(mark => units.length(mark.at))
  expect tab.texts(css("td.from-previous"))
    == marks.map(mark => units.between(mark.previous, mark.at))
  heights = [plan.room.width / 2, setup.framing.lens_height, layout.crossbar_height]
  expect tab.texts(css("#height-entries dd")) == heights.map(cm => units.length(cm))

  expect tab.texts(css(".mark .place")) == tab.texts(css("td.mark-name"))
  expect tab.texts(css(".mark .reading")) == marks_on_sheet(tab)
  for mark in marks {
    group = ".mark-{mark.place.name}"
    x = number(tab, "{group} line", "x1")
    expect measured_mark(tab, mark.place.name, plan.room.length) == mark.at
    expect number(tab, "{group} .floor-tape", "x") < x < far_edge(tab, "{group} .floor-tape")
  }
}

test "many sheets have the proved figures, and their plans are drawn to them" {
  set_time_limit(120s)
  tab = open_with([])
  for sheet in Framing.all.flat_map(varied_sheets) {
    show(tab, sheet)
    expect_proved_figures(tab, sheet.plan, sheet.units)
    expect_kit_on_marks(tab, sheet.plan)
  }
}

test "on a phone, the warning not to tape is clear of the heading" {
  tab = open_ready()
  enter(tab, "Length", "3")
  tab.resize(360, 720)
  expect not tab.overflows_horizontally(css(".sheet hgroup"))
  expect not tab.bounding_box(css(".stamp")).overlaps(tab.bounding_box(css(".sheet hgroup")))
}

test "no words on the sheet run out of their box, whatever its status and units" {
  set_time_limit(120s)
  tab = open_with([])
  tab.resize(each(320, 390, 718), 720)
  sheets = Framing.all.flat_map(varied_sheets)
  for status in Status.all {
    for units in Units.all {
      sheet = sheets.first_where(it => it.plan.status() == status and it.units == units)
      show(tab, sheet else panic("the varied sheets have every status, in both units"))
      expect not tab.overflows_horizontally(css(".sheet :is(h2, h3, p, .stamp, dt, dd, td)"))
    }
  }
}

test "the sheet names the camera, and its figures follow the sensor" {
  tab = open_85_mm_sheet()
  tab.click("My kit")
  for (camera, mark, keep_clear, crossbar, across) in [
    ("Full frame", "3.00 m", "3.70 m", "1.68 m", "93 cm spare"),
    ("APS-C", "3.95 m", "4.65 m", "1.61 m", "1.03 m spare"),
    ("Medium format", "2.70 m", "3.40 m", "1.72 m", "77 cm spare"),
    ("Micro Four Thirds", "4.84 m", "5.54 m", "1.57 m", "1.00 m spare"),
  ] {
    tab.click(camera)
    expect figure(tab, "Camera") == camera
    expect marks_on_sheet(tab) == ["0.30 m", "1.30 m", mark, keep_clear]
    expect figure(tab, "Lens height, held level") == "1.05 m"
    expect figure(tab, "Crossbar height, at least") == crossbar
    expect figure(tab, "Across the paper") == across
    expect_plan_to_match_sheet(tab, 520)
  }

  expect tab.texts(css("#verdict strong")) == ["Room 34 cm too short."]
}

test "the sheet names the zoom when no prime gives the focal length" {
  tab = open_room(520, 340, 260, [], hers: kit_of([prime(85)], [272]))
  tab.click("My kit")
  add_lens(tab, "70-200")
  add_roll(tab, "53 in")
  tab.click("Remove 2.72 m roll")
  expect options_for(tab, :lens) == ["70 mm", "85 mm", "105 mm", "135 mm", "200 mm"]
  expect options_for(tab, :backdrop) == ["1.34 m paper"]

  for option in ["Head and shoulders", "70 mm", "1.34 m paper", "1.00 m gap"] { tab.click(option) }
  expect marks_on_sheet(tab) == ["0.30 m", "1.30 m", "2.70 m", "3.40 m"]
  expect figure(tab, "Lens") == "70 mm, on the 70–200 mm zoom"
  expect tab.attribute("200 mm", "aria-description") == "Unavailable. Room 80 cm too short."

  tab.click("85 mm")
  expect figure(tab, "Lens") == "85 mm"
  tab.click("Remove 85 mm prime")
  expect figure(tab, "Lens") == "85 mm, on the 70–200 mm zoom"
  expect tab.texts(css(".stamp")) == ["Ready to tape"]
}

test "a printout says what has left her kit" {
  tab = open_ready()
  for label in ["My kit", "Remove 1.36 m roll", "Remove 105 mm prime"] { tab.click(label) }
  tab.set_printing(true)
  expect tab.texts(css(".stamp")) == ["Does not fit. Do not tape"]
  expect tab.texts(css(".absent"))
    == ["105 mm isn't in your kit.", "1.36 m paper isn't in your kit."]
}
