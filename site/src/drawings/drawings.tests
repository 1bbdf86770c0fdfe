import test_tabs { css }
import ../helpers { enter, number, numbers, open_ready, open_with }
import ../rules/setup { Framing }
import ./symbols

with test_tabs

test "the viewfinder has the framing's size, with the paper in perspective" {
  // The paper is 360 from the camera and the sitter 210, so it looks 136 × 210 / 360 wide.
  tab = open_ready()
  expect tab.attribute(css(".viewfinder"), "viewBox") == "-24 -36 48 72"
  expect number(tab, ".seen-paper rect", "width").to_fixed(1) == "79.3"

  // Its top is 172 - 105 above the lens, which shrinks in the same way.
  expect number(tab, ".seen-paper rect", "y").to_fixed(1) == "-39.1"
}

test "a team is shown in landscape" {
  tab = open_with(["Team of three"])
  expect tab.attribute(css(".viewfinder"), "viewBox") == "-108 -72 216 144"
  expect tab.count(css(".sitter")) == 3
}

test "the side view shows the picture going past the paper under a low ceiling" {
  tab = open_ready()
  expect tab.attribute(css(".side-view .view"), "points") == "390,105 30,167 30,43"
  expect tab.attribute(css(".hanging-paper"), "d") == "M30 172V3H30"
    and tab.count(css(".too-high")) == 0
  enter(tab, "Ceiling", "1.6")
  expect tab.attribute(css(".hanging-paper"), "d") == "M30 150V3H30"
    and tab.count(css(".too-high")) == 1
}

test "each framing has a little space above the sitter's head" {
  for framing in Framing.all {
    space = framing.lens_height + framing.height / 2 - symbols.head_top(framing.pose)
    expect 0 < space < framing.height / 5
  }
}

test "the side view marks her space, and not the picture, when only she lacks height" {
  tab = open_ready()
  enter(tab, "Ceiling", "1.89")
  expect (number(tab, ".cramped", "x"), number(tab, ".cramped", "height")) == (390.0, 190.0)
  expect tab.count(css(".too-high")) == 0
  enter(tab, "Ceiling", "1.9")
  expect tab.count(css(".cramped")) == 0
}

test "the camera view has the sensor's shape, upright or on its side" {
  (framing, is_upright) = each(("Headshot", true), ("Team of three", false))
  tab = open_with([framing])
  tab.click("My kit")
  for (camera, long, short) in [
    ("APS-C", 23.5, 15.6), ("Micro Four Thirds", 17.3, 13.0), ("Medium format", 43.8, 32.9),
  ] {
    tab.click(camera)
    [_, _, width, height] =
      numbers(tab, ".viewfinder", "viewBox") else panic("a box has four numbers")
    shape = if is_upright { short / long } else { long / short }
    expect (width / height - shape).abs() < 1e-9
  }
}
