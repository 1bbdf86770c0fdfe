import json
import random
import test_tabs { BrowserTab, css, open_tab, wait }
import ./helpers { chosen, enter, open_ready, open_with }
import ./rules/choices { Choices }
import ./rules/room { Room }
import ./rules/saved_job { sample_room }

with test_tabs

const outside_notice = "This sheet was changed in another tab, or recovered after a crash."

test "the sheet is still there in the morning, conflict and all" {
  tab = open_ready()
  tab.type("Job", "Acme, room 4")
  enter(tab, "Length", "3.05")
  tab.click("Feet")
  tab.reload()
  expect (tab.value("Job"), tab.value("Length")) == ("Acme, room 4", "10 ft 0 in")
  expect chosen(tab) == ["Head and shoulders", "105 mm", "4 ft 6 in paper", "4 ft 11 in gap"]
  expect tab.is_visible("Does not fit. Do not tape")
}

test "two tabs keep each other's choices, and say that they've changed" {
  (first, second) = (open_tab("/"), open_tab("/"))
  first.click("Headshot")
  second.click("135 mm")
  first.click("1.00 m gap")
  for tab in [first, second] {
    expect chosen(tab) == ["Headshot", "135 mm", "1.00 m gap"]
    expect tab.is_visible(outside_notice)
  }
}

test "a tab that was out of sight still says that another changed her choice" {
  (first, second) = (open_with(["Headshot"]), open_tab("/"))
  first.hide()
  second.click("Half length")
  wait(1m)
  first.show()
  expect chosen(first) == ["Half length"]
  expect first.is_visible(outside_notice)
}

test "a saved room that's impossible gives way to the sample" {
  tab = open_with([])
  tab.store(:unsent, "job", `{"plan":{"room":{"length":0,"width":300,"height":250},"choices":{}}}`)
  tab.reload()
  expect tab.value("Length") == "5.20 m"
}

test "she's told if her saved choices can't be read" {
  notice = "The saved sheet couldn't be read, so this is a new one."
  tab = open_ready()
  tab.reload()
  expect not tab.is_visible(notice)
  tab.store(:unsent, "job", tab.stored(:unsent, "job")?.replace("105", "7"), is_heard: false)
  tab.reload()
  expect chosen(tab).is_empty() and tab.is_visible(notice)
  wait(1h)
  expect tab.is_visible(notice)
}

test "another tab's change can't be undone here, and closes an offer that's out of date" {
  (first, second) = (open_ready(), open_tab("/"))
  first.click("200 mm")
  expect first.is_visible("Why not 200 mm?")
  enter(second, "Length", "9")
  expect not first.is_visible("Why not 200 mm?") and first.is_disabled("Undo")
}

// Another tab saves, and this one hasn't heard of it by the time of her next press.
fn save_headshots_elsewhere(tab: BrowserTab) {
  theirs = Plan {
    room: Room { ..sample_room, length: 900 },
    choices: Choices { framing: :headshot },
  }

  tab.store(:unsent, "job", json.encode(Job { plan: theirs }), is_heard: false)
}

test "an offer, a suggestion or an Undo that's out of date leaves the other tab's sheet alone" {
  tab = open_with(["Head and shoulders", "105 mm", "1.50 m gap"])
  (length, button) =
    each(("4.3", "Swap 105 mm for 85 mm"), ("5", "Use what's suggested"), ("5", "Undo"))
  enter(tab, "Length", length)
  save_headshots_elsewhere(tab)
  tab.click(button)
  expect chosen(tab) == ["Headshot"] and tab.value("Length") == "9.00 m"
  expect tab.is_visible(outside_notice) and tab.is_disabled("Undo")
}

test "a choice that crosses with another tab's keeps both, and Undo takes back only her own" {
  tab = open_with([])
  save_headshots_elsewhere(tab)
  tab.click("135 mm")
  expect chosen(tab) == ["Headshot", "135 mm"]
  tab.click("Undo")
  expect chosen(tab) == ["Headshot"] and tab.value("Length") == "9.00 m"
}

// The room and the choices as she sees them, with "" for a part that's open.
data Screen { sides: List<Text>, choices: List<Text> }

fn read_screen(tab: BrowserTab) -> Screen {
  Screen {
    sides: Side.all.map(side => tab.value(side.label)),
    choices: option_names(tab, "[aria-pressed=true]"),
  }
}

fn option_names(tab: BrowserTab, selector: Str) -> List<Text> {
  Part.all.map(part => tab.texts(css("#options-{part.name} {selector} strong")).join(" and "))
}

type Press = option | leave_open | clear | suggestions | field | slider | other_wall | units | title

// Makes the press, and changes `wanted` as its control promises to. `pick` says which one of its
// kind.
fn press(tab: BrowserTab, kind: Press, pick: Int, edit wanted: Screen) {
  (part, side, cm) = (Part.all[pick % 4], Side.all[pick % 3], 200 + pick % 51 * 5)
  match kind {
    :option => {
      name = tab.texts(css("#options-{part.name} strong"))[pick / 4 % 6]
      is_striped = tab.texts(css(".unavailable strong")).has(name)
      tab.click(name)
      if is_striped { tab.click("Change nothing") } else { wanted.choices[Int(part)] = name }
    }
    :leave_open => if wanted.choices[Int(part)] != "" {
      tab.click("Leave open: {part.label}")
      wanted.choices[Int(part)] = ""
    }
    :clear => if wanted.choices.any(name => name != "") {
      tab.click("Clear choices")
      wanted.choices = ["", "", "", ""]
    }
    :suggestions => if tab.is_visible("Use what's suggested") {
      wanted.choices = option_names(tab, ":is(.suggested, [aria-pressed=true])")
      tab.click("Use what's suggested")
    }
    :field => {
      enter(tab, side.label, "{cm * 2} cm")
      wanted.sides[Int(side)] = Units.metric.length(cm * 2)
    }
    :slider => {
      tab.type("{side.label} slider", "{cm}")
      wanted.sides[Int(side)] = Units.metric.length(cm)
    }
    :other_wall => {
      tab.click("Use the other wall")
      wanted.sides.swap(0, 1)
    }
    :units => for label in ["Feet", "Metres"] { tab.click(label) }
    :title => tab.type("Job", "Room {pick}")
  }
}

test "in a long session, each control does just what it says, and Undo retraces it" {
  set_time_limit(120s)
  var dice = random.new(each(0..4))
  tab = open_tab("/")
  var screens: List<Screen> = [read_screen(tab)]
  for _ in 0..80 {
    var wanted = copy screens[screens.size - 1]
    press(tab, Press.all.get(dice.below(13)) else :option, dice.below(10_000), edit wanted)
    wait(1m)
    expect read_screen(tab) == wanted
    if screens.last() != wanted { screens.push(wanted) }
  }

  expect screens.size > 20
  for earlier in screens.reversed()[1..] {
    tab.click("Undo")
    expect read_screen(tab) == earlier
  }

  expect tab.is_disabled("Undo")
  for later in screens[1..] {
    tab.click("Redo")
    expect read_screen(tab) == later
  }

  tab.reload()
  expect read_screen(tab) == screens.last()
}
