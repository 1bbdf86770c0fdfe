// A slider by itself. gestures.tests has the drags.
import test_tabs
import ../helpers { open_85_mm_sheet, open_phone, open_room, open_with, show }
import ../rules/choices { Choices }
import ../rules/plan { Plan }
import ../rules/room { Room }
import ../rules/saved_job { Job }

with test_tabs

test "the left arrow takes 5 cm off a long room" {
  tab = open_room(1400, 340, 260, [])
  tab.press_in("Length slider", "left")
  expect tab.value("Length") == "13.95 m"
}

test "every arrow takes each side to the next 5 cm, on the slider's scale or off it" {
  set_time_limit(120s)
  (cm, below, above) = each(
    (1400, "13.95 m", "14.05 m"),
    (458, "4.55 m", "4.60 m"),
    (261, "2.60 m", "2.65 m"),
    (120, "1.15 m", "1.25 m"),
    (500, "4.95 m", "5.05 m"),
    (100, "1.00 m", "1.05 m"),
    (5000, "49.95 m", "50.00 m"),
  )
  tab = open_with([])
  keys = [("left", below), ("down", below), ("right", above), ("up", above), ("shift+left", below)]
  for (key, wanted) in keys {
    room = Room { length: cm, width: cm, height: cm }
    show(tab, Job { plan: Plan { room, choices: Choices {} } })
    for side in Side.all { tab.press_in("{side.label} slider", key) }
    for side in Side.all { expect tab.value(side.label) == wanted }
  }
}

test "Page Up and Page Down take a longer step, from the side's own size" {
  tab = open_room(1400, 120, 260, [])
  tab.press_in("Length slider", "pagedown")
  tab.press_in("Width slider", "pageup")
  tab.press_in("Ceiling slider", "pageup")
  expect Side.all.map(side => tab.value(side.label)) == ["13.15 m", "2.05 m", "2.90 m"]
}

test "Home and End go to the ends of the slider, and each is a step to undo" {
  tab = open_85_mm_sheet()
  tab.press_in("Length slider", "home")
  expect tab.value("Length") == "1.50 m"
  tab.press_in("Length slider", "end")
  expect tab.value("Length") == "10.00 m"
  tab.click("Undo")
  expect tab.value("Length") == "1.50 m"
  tab.click("Undo")
  expect tab.value("Length") == "5.20 m" and tab.is_disabled("Undo")
}

test "the thumb follows the arrows, and each press is a step to undo" {
  tab = open_phone()
  for key in ["right", "right", "right", "left"] { tab.press_in("Length slider", key) }
  expect (tab.value("Length"), tab.value("Length slider")) == ("5.30 m", "530")
  tab.press("ctrl+z")
  expect (tab.value("Length"), tab.value("Length slider")) == ("5.35 m", "535")
}

test "a drag covers the usual rooms, 5 cm at a time" {
  tab = open_with([])
  for (slider, most) in [
    ("Length slider", "1000"), ("Width slider", "1000"), ("Ceiling slider", "450"),
  ] {
    expect ["min", "max", "step"].filter_map(name => tab.attribute(slider, name))
      == ["150", most, "5"]
  }
}
