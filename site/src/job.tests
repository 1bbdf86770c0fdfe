import test_tabs { BrowserTab, css, open_tab }
import ./helpers { chosen, enter, open_ready, open_with }

with test_tabs

test "the sheet is still there in the morning, conflict and all" {
  tab = open_ready()
  tab.type("Job", "Acme, room 4")
  enter(tab, "Length", "3.05")
  tab.click("Feet")
  tab.reload()
  expect (tab.value("Job"), tab.value("Length")) == ("Acme, room 4", "10 ft 0 in")
  expect chosen(tab) == ["Head and shoulders", "105 mm", "4 ft 6 in paper", "4 ft 11 in gap"]
  expect tab.is_visible("Does not fit. Do not tape")
}

test "two tabs keep each other's choices, and say that they've changed" {
  (first, second) = (open_tab("/"), open_tab("/"))
  first.click("Headshot")
  second.click("135 mm")
  first.click("1.00 m gap")
  for tab in [first, second] {
    expect chosen(tab) == ["Headshot", "135 mm", "1.00 m gap"]
    expect tab.is_visible("This sheet was changed in another tab.")
  }
}

test "a saved room that's impossible gives way to the sample" {
  tab = open_with([])
  tab.store(:local, "job", `{"plan":{"room":{"length":0,"width":300,"height":250},"choices":{}}}`)
  tab.reload()
  expect tab.value("Length") == "5.20 m"
}

test "she's told if her saved choices can't be read" {
  notice = "The saved sheet couldn't be read, so this is a new one."
  tab = open_ready()
  tab.reload()
  expect not tab.is_visible(notice)
  tab.store(:local, "job", tab.stored(:local, "job")?.replace("mm105", "mm70"), is_heard: false)
  tab.reload()
  expect chosen(tab).is_empty() and tab.is_visible(notice)
}

test "Undo's keys leave the choices alone while she's typing" {
  tab = open_with(["Headshot"])
  tab.press_in(each("Job", "Length"), "ctrl+z")
  expect chosen(tab) == ["Headshot"]
}

test "Undo and Redo step through real changes only" {
  tab = open_with(["Headshot"])
  tab.click("Headshot")
  enter(tab, "Length", "2")
  tab.click("Clear choices")
  tab.click("Undo")
  expect chosen(tab) == ["Headshot"] and tab.value("Length") == "2.00 m"
  tab.press("ctrl+z")
  expect tab.value("Length") == "5.20 m"
  tab.click("Undo")
  expect chosen(tab).is_empty() and tab.is_disabled("Undo")
  tab.click("Redo")
  expect chosen(tab) == ["Headshot"]
}

fn drag_length(tab: BrowserTab, xs: [F64]) {
  middle = tab.bounding_box("Length slider").height / 2.0
  tab.point_at("Length slider", xs[0], middle)
  tab.pointer_down()
  for x in xs { tab.point_at("Length slider", x, middle) }
  tab.pointer_up()
}

test "a drag of a slider is undone in one step" {
  tab = open_with([])
  drag_length(tab, [60.0, 50.0, 40.0])
  after_first = tab.value("Length")
  drag_length(tab, [40.0, 30.0, 20.0])
  expect after_first != "5.20 m" and after_first != tab.value("Length")
  tab.click("Undo")
  expect tab.value("Length") == after_first
  tab.click("Undo")
  expect tab.value("Length") == "5.20 m"
}

test "another tab's change can't be undone here, and closes an offer that's out of date" {
  (first, second) = (open_ready(), open_tab("/"))
  first.click("200 mm")
  expect first.is_visible("Why not 200 mm?")
  enter(second, "Length", "9")
  expect not first.is_visible("Why not 200 mm?") and first.is_disabled("Undo")
}

// Another tab saves, and this one hasn't heard of it by the time of her next press.
fn save_headshots_elsewhere(tab: BrowserTab) {
  plan = Plan { room: Room { ..sample.room, length: 900 }, choices: Choices { framing: :headshot } }
  tab.store(:local, "job", json.encode(Job { plan }), is_heard: false)
}

test "an offer, a suggestion or an Undo that's out of date leaves the other tab's sheet alone" {
  tab = open_with(["Head and shoulders", "105 mm", "1.50 m gap"])
  (length, button) =
    each(("4.3", "Swap 105 mm for 85 mm"), ("5", "Use what's suggested"), ("5", "Undo"))
  enter(tab, "Length", length)
  save_headshots_elsewhere(tab)
  tab.click(button)
  expect chosen(tab) == ["Headshot"] and tab.value("Length") == "9.00 m"
  expect tab.is_visible("This sheet was changed in another tab.") and tab.is_disabled("Undo")
}

test "a choice that crosses with another tab's keeps both, and Undo takes back only her own" {
  tab = open_with([])
  save_headshots_elsewhere(tab)
  tab.click("135 mm")
  expect chosen(tab) == ["Headshot", "135 mm"]
  tab.click("Undo")
  expect chosen(tab) == ["Headshot"] and tab.value("Length") == "9.00 m"
}
