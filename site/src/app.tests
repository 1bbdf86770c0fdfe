import test_tabs { css }
import ./helpers { enter, open_ready, open_with }

with test_tabs

test "the printout has the plan and the sheet, and no controls" {
  tab = open_ready()
  expect tab.is_visible("Print") and tab.is_visible("Length slider")
  tab.set_printing(true)
  expect not tab.is_visible("Print") and not tab.is_visible("Length slider")
  expect tab.is_visible(css(".floor-plan")) and tab.is_visible("Ready to tape")
}

test "nothing overflows or overlaps, on a phone or on a laptop" {
  tab = open_with(["Full length", "50 mm", "0.50 m gap"])
  tab.resize(each(360, 1280), 720)
  tab.click("Feet")
  enter(tab, "Length", "60")
  expect not tab.overflows_horizontally(css("html"))
  expect not tab.overflows_horizontally(css(".marks"))

  labels = tab.bounding_boxes(css(".mark .place"))
  expect labels.size == 5
  for at in 1..labels.size { expect not labels[at].overlaps(labels[at - 1]) }
}

test "random use never breaks the page" {
  set_time_limit(120s)
  open_ready().run_random_steps(60)
}
