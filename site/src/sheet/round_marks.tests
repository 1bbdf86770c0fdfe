// The round marks as she sees them, with the figures and the drawings that follow them.
import test_tabs { BrowserTab, css }
import ../helpers { enter, figure, marks_on_sheet, number, numbers, open_85_mm_sheet, open_room }
import ../rules/setup { Camera }
import ../rules/test_kits { sample_on }

with test_tabs

fn open_full_length(camera: Camera) -> BrowserTab {
  options: List<Text> = ["Full length", "50 mm", "2.72 m paper", "1.00 m gap"]
  open_room(620, 420, 280, options, hers: sample_on(camera))
}

fn expect_marks(tab: BrowserTab, stamp: Str, wanted: [Text]) {
  expect tab.texts(css(".stamp")) == [stamp]
  expect marks_on_sheet(tab) == wanted
  expect tab.texts(css(".board .reading")) == wanted
}

fn crossbar(tab: BrowserTab) -> Text { figure(tab, "Crossbar height, at least") }

fn clearances(tab: BrowserTab) -> List<Text> { tab.texts(css("#clearances dd")) }

test "the camera goes back to a round mark, which is in the same place in feet" {
  tab = open_85_mm_sheet(camera: :aps_c)
  expect_marks(tab, "Ready to tape", ["0.30 m", "1.30 m", "3.95 m", "4.65 m"])
  expect tab.texts(css("td.from-previous")) == ["0.30 m", "1.00 m", "2.65 m", "0.70 m"]
  expect crossbar(tab) == "1.61 m"
  expect clearances(tab)
    == ["55 cm spare", "1.00 m spare", "70 cm spare", "1.03 m spare", "1.85 m spare"]

  tab.click("Feet")
  tab.reload()
  expect_marks(tab, "Ready to tape", ["1 ft 0 in", "4 ft 3 in", "13 ft 0 in", "15 ft 3 in"])
}

test "marks that are round already stay" {
  tab = open_85_mm_sheet()
  expect_marks(tab, "Ready to tape", ["0.30 m", "1.30 m", "3.00 m", "3.70 m"])
  expect crossbar(tab) == "1.68 m"
}

test "the clearances go by the round marks" {
  tab = open_room(520, 340, 260, ["Headshot", "105 mm", "1.36 m paper", "1.50 m gap"])
  expect_marks(tab, "Ready to tape", ["0.30 m", "1.80 m", "3.15 m", "3.85 m"])
  expect clearances(tab)
    == ["1.35 m spare", "1.44 m spare", "70 cm spare", "60 cm spare", "55 cm spare"]
}

test "the paper's edge is round, whether or not the camera moves" {
  tab = open_full_length(:medium_format)
  expect_marks(tab, "Ready to tape", ["0.30 m", "1.30 m", "1.70 m", "3.80 m", "4.50 m"])
  expect crossbar(tab) == "2.55 m"
  expect figure(tab, "Overhead") == "15 cm spare"
  expect figure(tab, "Across the paper") == "31 cm spare"

  for label in ["My kit", "Full frame"] { tab.click(label) }
  expect_marks(tab, "Ready to tape", ["0.30 m", "1.30 m", "1.70 m", "4.30 m", "5.00 m"])
}

test "all three drawings go by the round marks" {
  tab = open_full_length(:medium_format)
  expect tab.attribute(css(".field-of-view"), "points") == "380,0 30,-115.5 30,115.5"
  expect tab.attribute(css(".side-view .view"), "points") == "380,96 30,250 30,-58"
  expect tab.attribute(css(".hanging-paper"), "d") == "M30 255V3H170"

  // From 250, the picture takes in 250 × 43.8 / 50 = 219 of height, where the framing is 216.
  [_, _, _, height] = numbers(tab, ".viewfinder", "viewBox") else panic("a box has four numbers")
  expect height.to_fixed(1) == "219.0"
  expect number(tab, ".seen-paper rect", "width").to_fixed(1) == "194.3"
}

test "a draft has round marks, and using what's suggested leaves them there" {
  tab = open_room(520, 340, 260, [], hers: sample_on(:aps_c))
  expect_marks(tab, "Draft", ["0.30 m", "1.80 m", "3.35 m", "4.05 m"])
  tab.click("Use what's suggested")
  expect tab.texts(css("#kit-entries dd"))
    == ["Head and shoulders", "50 mm", "1.80 m paper", "1.50 m gap"]
  expect_marks(tab, "Ready to tape", ["0.30 m", "1.80 m", "3.35 m", "4.05 m"])
}

test "Why not, a sheet that doesn't fit, the shortfalls and the advice aren't rounded" {
  tab = open_85_mm_sheet(camera: :aps_c)
  expect tab.attribute("105 mm", "aria-description") == "Unavailable. Room 2 cm too short."
  tab.click("105 mm")
  expect tab.texts(css("dialog .reading")) == ["0.30 m", "1.30 m", "4.52 m", "5.22 m"]
  tab.click("Change nothing")

  enter(tab, "Length", "4.30")
  expect_marks(tab, "Does not fit. Do not tape", ["0.30 m", "1.30 m", "3.91 m", "4.61 m"])
  expect tab.texts(css("#verdict strong")) == ["Room 31 cm too short."]
  expect tab.texts(css(".advice")) == ["Ask for a room at least 4.61 m long."]

  tab.click("Undo")
  expect_marks(tab, "Ready to tape", ["0.30 m", "1.30 m", "3.95 m", "4.65 m"])
}

test "nor are they when the only trouble is a lens that has left the kit" {
  tab = open_85_mm_sheet(camera: :aps_c)
  for label in ["My kit", "Remove 85 mm prime"] { tab.click(label) }
  expect_marks(tab, "Does not fit. Do not tape", ["0.30 m", "1.30 m", "3.91 m", "4.61 m"])
  tab.click("1.36 m paper")
  expect tab.texts(css("dialog .reading")) == ["0.30 m", "1.30 m", "3.91 m", "4.61 m"]
}

test "in the room that she was advised to ask for, she can choose the setup and still stand" {
  options: List<Text> = ["Head and shoulders", "1.80 m paper", "1.00 m gap"]
  tab = open_room(461, 340, 260, options, hers: sample_on(:aps_c))
  tab.click("85 mm")
  expect_marks(tab, "Ready to tape", ["0.30 m", "1.30 m", "3.91 m", "4.61 m"])
  expect figure(tab, "Behind you") == "0 cm spare" and tab.count(css(".wrong, .sheet .danger")) == 0

  enter(tab, "Length", "4.65")
  expect_marks(tab, "Ready to tape", ["0.30 m", "1.30 m", "3.95 m", "4.65 m"])
}

test "under a ceiling that's only just high enough, the crossbar isn't raised" {
  tab = open_full_length(:medium_format)
  enter(tab, "Ceiling", "2.63")
  expect_marks(tab, "Ready to tape", ["0.30 m", "1.30 m", "1.65 m", "3.77 m", "4.47 m"])
  expect (crossbar(tab), figure(tab, "Overhead")) == ("2.53 m", "0 cm spare")
  expect tab.count(css(".too-high, .sheet .danger")) == 0
}

test "on paper that's only just wide enough, the picture isn't widened" {
  options: List<Text> = ["Headshot", "35 mm", "1.00 m paper", "1.50 m gap"]
  tab = open_room(520, 340, 260, options, hers: sample_on(:micro_four_thirds))
  expect_marks(tab, "Ready to tape", ["0.30 m", "1.80 m", "2.72 m", "3.42 m"])
  expect figure(tab, "Across the paper") == "0 cm spare"
    and tab.count(css(".wrong, .sheet .danger")) == 0
}
