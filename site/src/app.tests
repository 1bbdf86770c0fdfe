import test_tabs { BoundingBox, BrowserTab, becomes_true, css, role, wait }
import ./helpers { enter, figure, marks_on_sheet, open_ready, open_with }

with test_tabs

test "the example in README.md goes as it's shown" {
  tab = open_with([])
  for (side, size) in [("Length", "4.8"), ("Width", "3.2"), ("Ceiling", "2.5")] {
    enter(tab, side, size)
  }

  for option in ["Head and shoulders", "85 mm", "1.80 m paper", "1.00 m gap"] { tab.click(option) }
  expect tab.texts(css(".stamp")) == ["Ready to tape"]
  expect tab.texts(css("td.mark-name"))
    == ["A · Backdrop", "B · Sitter", "C · Camera", "D · Keep clear"]
  expect marks_on_sheet(tab) == ["0.30 m", "1.30 m", "3.00 m", "3.70 m"]
  expect tab.texts(css("td.from-previous")) == ["0.30 m", "1.00 m", "1.70 m", "0.70 m"]

  expect tab.attribute("200 mm", "aria-description") == "Unavailable. Room 1.20 m too short."
  tab.click("200 mm")
  expect tab.texts(css(".offer")) == ["Swap Head and shoulders for Headshot"]
  tab.click("Change nothing")
  expect figure(tab, "Lens") == "85 mm"
}

test "the printout has the plan and the sheet, and no controls" {
  tab = open_ready()
  expect tab.is_visible("Print") and tab.is_visible("Length slider")
  tab.set_printing(true)
  expect not tab.is_visible("Print") and not tab.is_visible("Length slider")
  expect tab.is_visible(css(".floor-plan")) and tab.is_visible("Ready to tape")
}

test "a plan that she has zoomed in on is printed with all its marks" {
  tab = open_ready()
  tab.click("Zoom in")
  wait(1s)
  tab.set_printing(true)
  frame = tab.bounding_box(css(".plan"))
  expect tab.bounding_boxes(css(".reading")).count(reading => reading.overlaps(frame)) == 4
}

// Where each drawing and figure is on the paper, measured from the top of the drawings.
fn printout(tab: BrowserTab) -> List<BoundingBox> {
  tab.resize(718, 1047)
  tab.set_printing(true)
  boxes = tab.bounding_boxes(css(".board, .board svg, .reading, .sheet :is(dd, td)"))
  tab.set_printing(false)
  boxes.map(box => BoundingBox { ..box, y: box.y - boxes[0].y })
}

type Look = scroll | why_not | zoom | pan

test "however she has been looking at the sheet, it's printed the same" {
  set_time_limit(120s)
  tab = open_ready()
  untouched = printout(tab)
  width = each(360, 1280)
  for look in Look.all {
    tab.resize(width, 720)
    match look {
      :zoom => tab.double_click(css(".floor-plan"))
      :pan => for key in ["+", "right", "down"] { tab.press_in(role(:group, "Floor plan"), key) }
      :scroll => tab.click(css(".allowances"))
      :why_not => for label in ["200 mm", "Change nothing"] { tab.press_in(label, "enter") }
    }

    wait(1s)
    expect printout(tab) == untouched
  }
}

test "nothing overflows or overlaps, on a phone or on a laptop" {
  tab = open_with(["Full length", "50 mm", "0.50 m gap"])
  tab.resize(each(360, 1280), 720)
  tab.click("Feet")
  enter(tab, "Length", "60")
  expect not tab.overflows_horizontally(css("html"))
  expect not tab.overflows_horizontally(css(".marks"))

  labels = tab.bounding_boxes(css(".mark .place"))
  expect labels.size == 5
  for at in 1..labels.size { expect not labels[at].overlaps(labels[at - 1]) }
}

test "random use never breaks the page" {
  set_time_limit(120s)
  open_ready().run_random_steps(60)
}

test "on a phone, a link leads from the options to the plan" {
  tab = open_with([])
  tab.resize(390, 800)
  expect tab.bounding_box(css(".floor-plan")).y > 800.0
  tab.click("See the plan and the tape marks")
  expect becomes_true(2s, () => 0.0 <= tab.bounding_box(css(".floor-plan")).y < 400.0)
}
