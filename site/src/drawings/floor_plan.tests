import test_tabs { BrowserTab, css, wait }
import ../helpers {
  enter, measured_mark, number, open_phone, open_ready, open_room, open_with, plan_factor, show,
  varied_sheets,
}
import ../rules/marks { Place }
import ../rules/setup { Framing }

with test_tabs

test "the marks are drawn where their labels say" {
  tab = open_ready()
  expect tab.texts(css(".mark .place"))
    == ["A · Backdrop", "B · Sitter", "C · Camera", "D · Keep clear"]
  expect tab.texts(css(".mark .reading")) == ["0.30 m", "1.80 m", "3.90 m", "4.60 m"]
  places = ["backdrop", "sitter", "camera", "standing_limit"]
  expect places.map(place => measured_mark(tab, place, room_length: 520)) == [30, 180, 390, 460]
}

test "the walls, the kit and the tape measure share one scale" {
  tab = open_ready()
  (x, y) = (number(tab, ".floor", "x"), number(tab, ".floor", "y"))
  factor = plan_factor(tab, room_length: 520)
  expect tab.texts(css(".wall-label")) == ["5.20 m", "Backdrop wall, 3.40 m"]
  expect (number(tab, ".floor", "height") / factor).round() == 340.0
  expect tab.attribute(css(".floor-kit"), "transform")
    == "translate({x} {y + 170.0 * factor}) scale({factor})"

  expect tab.texts(css(".tape-number")) == ["1", "2", "3", "4", "5"]
  expect ((number(tab, ".tape-number:last-of-type", "x") - x) / factor).round() == 500.0
  tab.click("Feet")
  expect tab.texts(css(".tape-number")).last() == "17"
  expect ((number(tab, ".tape-number:last-of-type", "x") - x) / factor).round() == 518.0
}

test "the field of view runs from the camera to the paper" {
  // It's 360 × 24 / 105 = 82.3 wide there.
  tab = open_ready()
  expect tab.attribute(css(".field-of-view"), "points") == "390,0 30,-41.5 30,41.5"
  expect (number(tab, ".paper", "y"), number(tab, ".paper", "height")) == (-68.0, 136.0)
  expect tab.attribute(css(".sitter"), "transform") == "translate(180 0)"
  expect tab.attribute(css(".photographer"), "transform") == "translate(390 0)"
}

test "the paper is drawn on the floor when the floor is in the picture" {
  tab = open_with(["Full length", "50 mm", "1.00 m gap"])
  expect number(tab, ".sweep", "x") + number(tab, ".sweep", "width") == 170.0
  tab.click("Half length")
  expect tab.count(css(".sweep")) == 0
}

test "whatever goes through a wall is marked" {
  tab = open_ready()
  expect tab.count(css(".wrong")) == 0
  enter(tab, "Length", "4")
  expect (tab.count(css(".standing-space.wrong")), tab.count(css(".footprint.wrong"))) == (1, 0)
  enter(tab, "Width", "1.9")
  expect tab.count(css(".footprint.wrong")) == 2
}

test "a mark that's past the back wall is still on the plan" {
  tab = open_with([])
  enter(tab, "Length", "20")
  for option in ["Full length", "200 mm"] { tab.click(option) }
  enter(tab, "Length", "2")
  expect number(tab, ".mark-standing_limit line", "x1") < plan_width
}

test "a label that's moved aside still leads to its own mark" {
  tab = open_ready()
  enter(tab, "Length", "30")
  for place in ["sitter", "camera", "standing_limit"] {
    mark = ".mark-{place}"
    (x, label_x) = (number(tab, "{mark} line", "x1"), number(tab, "{mark} .reading", "x"))
    expect label_x > x and number(tab, "{mark} .place", "x") == label_x
    expect number(tab, "{mark} line", "x2") == x
    expect tab.attribute(css("{mark} .leader"), "d") == "M{x} 386V407L{label_x} 420"
  }
}

test "a team doesn't stand on the sitter's tape" {
  tab = open_room(600, 450, 280, ["Team of three", "50 mm", "3.56 m paper", "0.50 m gap"])
  strip = tab.bounding_box(css(".mark-sitter .floor-tape"))
  expect not tab.bounding_boxes(css(".sitter")).any(figure => figure.overlaps(strip))
  expect measured_mark(tab, "sitter", room_length: 600) == 80
}

test "on many sheets, nothing is drawn over a strip of tape" {
  set_time_limit(120s)
  tab = open_with([])
  for sheet in Framing.all.flat_map(varied_sheets) {
    show(tab, sheet)

    // These come in the order that they're painted. Two marks may share a line.
    shapes = tab.bounding_boxes(css(".floor-plan :is(rect, polygon, ellipse, circle, path, text)"))
    strips = tab.bounding_boxes(css(".floor-tape"))
    expect strips.size >= 4
    for strip in strips {
      later = shapes[(shapes.find(strip) else panic("a strip is a shape"))..]
      expect later.all(shape => strips.has(shape) or not shape.overlaps(strip))
    }
  }
}

// A line of 11-pixel type, such as the sheet's small print, is this tall.
const readable_height = 12.0

test "on a phone, the marks' names can be read without zooming" {
  expect open_phone().bounding_box(css(".mark-sitter .place")).height >= readable_height
}

fn expect_readable_labels(tab: BrowserTab, plan: Str) {
  frame = tab.bounding_box(css(plan))
  labels = tab.bounding_boxes(css("{plan} text"))
  sideways = tab.bounding_box(css("{plan} text[transform]"))
  for at, label in labels {
    expect (if label == sideways { label.width } else { label.height }) >= readable_height
    expect frame.x <= label.x and label.x + label.width <= frame.x + frame.width
    expect frame.y <= label.y and label.y + label.height <= frame.y + frame.height
    expect not labels[..at].any(other => other.overlaps(label))
  }
}

test "on a phone, every label of many plans is large enough, whole and clear of the others" {
  set_time_limit(120s)
  tab = open_with([])
  tab.resize(each(360, 430), 800)
  for sheet in Framing.all.flat_map(varied_sheets) {
    show(tab, sheet)
    expect_readable_labels(tab, ".floor-plan")
  }
}

test "on a phone, the labels can be read in the most extreme rooms, and in Why not" {
  set_time_limit(120s)
  (length, width) = each((5000, 100), (100, 5000), (100, 100))
  tab = open_room(length, width, 150, ["Full length", "200 mm"])
  tab.resize(360, 800)
  for units in ["Metres", "Feet"] {
    tab.click(units)
    expect_readable_labels(tab, ".floor-plan")
  }

  tab.click("135 mm")
  wait(1s)
  expect_readable_labels(tab, "dialog .floor-plan")
}

test "on a phone, a line leads from each mark to its own label" {
  tab = open_room(each(520, 3000), 340, 260, ["Full length", "50 mm", "1.00 m gap"])
  tab.resize(390, 800)
  for place in Place.all {
    mark = ".mark-{place.name}"
    (strip, label) =
      (tab.bounding_box(css("{mark} .floor-tape")), tab.bounding_box(css("{mark} .reading")))
    (from, to) = (strip.x + strip.width / 2.0, label.x + label.width / 2.0)
    line = tab.bounding_box(css("{mark} path"))
    expect (line.x - min(from, to)).abs() < 1.0 and (line.width - (to - from).abs()).abs() < 1.0
    expect (line.y + line.height - label.y).abs() < 2.0
  }
}
