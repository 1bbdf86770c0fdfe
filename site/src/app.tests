import test_tabs { BoundingBox, BrowserTab, becomes_true, css, role, wait }
import ./helpers { chosen, enter, open_phone, open_ready, open_room, open_with }

with test_tabs

test "the printout has the plan and the sheet, and no controls" {
  tab = open_ready()
  expect tab.is_visible("Print") and tab.is_visible("Length slider")
  tab.set_printing(true)
  expect not tab.is_visible("Print") and not tab.is_visible("Length slider")
  expect tab.is_visible(css(".floor-plan")) and tab.is_visible("Ready to tape")
}

test "a plan that she has zoomed in on is printed with all its marks" {
  tab = open_ready()
  tab.click("Zoom in")
  wait(1s)
  tab.set_printing(true)
  frame = tab.bounding_box(css(".plan"))
  expect tab.bounding_boxes(css(".reading")).count(reading => reading.overlaps(frame)) == 4
}

// Where each drawing and figure is on the paper, measured from the top of the drawings.
fn printout(tab: BrowserTab) -> List<BoundingBox> {
  tab.resize(718, 1047)
  tab.set_printing(true)
  boxes = tab.bounding_boxes(css(".board, .board svg, .reading, .sheet :is(dd, td)"))
  tab.set_printing(false)
  boxes.map(box => BoundingBox { ..box, y: box.y - boxes[0].y })
}

type Look = scroll | why_not | zoom | pan

test "however she has been looking at the sheet, it's printed the same" {
  set_time_limit(120s)
  tab = open_ready()
  untouched = printout(tab)
  width = each(360, 1280)
  for look in Look.all {
    tab.resize(width, 720)
    match look {
      :zoom => tab.double_click(css(".floor-plan"))
      :pan => for key in ["+", "right", "down"] { tab.press_in(role(:group, "Floor plan"), key) }
      :scroll => tab.click(css(".allowances"))
      :why_not => for label in ["200 mm", "Change nothing"] { tab.press_in(label, "enter") }
    }

    wait(1s)
    expect printout(tab) == untouched
  }
}

test "nothing overflows or overlaps, on a phone or on a laptop" {
  tab = open_with(["Full length", "50 mm", "0.50 m gap"])
  tab.resize(each(360, 1280), 720)
  tab.click("Feet")
  enter(tab, "Length", "60")
  expect not tab.overflows_horizontally(css("html"))
  expect not tab.overflows_horizontally(css(".marks"))

  labels = tab.bounding_boxes(css(".mark .place"))
  expect labels.size == 5
  for at in 1..labels.size { expect not labels[at].overlaps(labels[at - 1]) }
}

test "random use never breaks the page" {
  set_time_limit(120s)
  open_ready().run_random_steps(60)
}

test "on a phone, a link leads from the options to the plan" {
  tab = open_with([])
  tab.resize(390, 800)
  expect tab.bounding_box(css(".floor-plan")).y > 800.0
  tab.click("See the plan and the tape marks")
  expect becomes_true(2s, () => 0.0 <= tab.bounding_box(css(".floor-plan")).y < 400.0)
}

test "a double click on an offer doesn't go through to the option behind the dialog" {
  tab = open_ready()
  tab.resize(1280, 800)
  tiles = tab.bounding_boxes(css(".option"))
  tab.click("200 mm")
  offer = "Swap Head and shoulders for Headshot"
  expect tiles.any(tile => tile.overlaps(tab.bounding_box(offer)))
  tab.double_click(offer)
  expect chosen(tab) == ["Headshot", "200 mm", "1.36 m paper", "1.50 m gap"]
  expect tab.count(css("dialog")) == 0
}

// Each number that has a unit after it, as in "85 mm".
fn measures(texts: [Text]) -> List<Text> {
  plain = texts.join(" ").replace(",", "").replace(".", "").replace("?", "")
  words = plain.words().list()
  var found = List<Text>()
  for at in 1..words.size {
    if words[at - 1].to_int() is not none and words[at] is "mm" | "cm" | "m" | "ft" | "in" {
      found.push("{words[at - 1]} {words[at]}")
    }
  }

  found
}

fn expect_numbers_with_their_units(tab: BrowserTab) {
  sentences = tab.texts(css("p, h2, h3, .offer, .mistake"))
  quantities = tab.texts(css(".quantity"))
  expect measures(quantities) == measures(sentences)
  expect not quantities.any(quantity => quantity.ends_with("ft"))

  // Two lines of even the small print are taller than this.
  expect tab.bounding_boxes(css(".quantity")).all(box => box.height < 26.0)
}

test "no sentence parts a number from its unit, or feet from their inches" {
  set_time_limit(120s)
  tab = open_room(520, 340, 260, ["Head and shoulders", "105 mm", "1.50 m gap"])
  tab.resize(320, 720)
  tab.click(each("Metres", "Feet"))
  enter(tab, "Width", "99")

  // These give a draft, a conflict with offers, and one with only advice.
  for length in ["5 m", "4.3 m", "1.2 m"] {
    enter(tab, "Length", length)
    if length == "1.2 m" { enter(tab, "Ceiling", "1.6 m") }
    tab.click("200 mm")
    expect_numbers_with_their_units(tab)
    tab.press("escape")
  }
}
