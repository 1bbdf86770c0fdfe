import test_tabs { BrowserTab, css, open_tab, wait }
import ./helpers { chosen, enter, figure, kit_items, marks_on_sheet, open_room, open_with }
import ./rules/kit { OwnedLens }
import ./rules/test_kits { kit_of }

with test_tabs

// A page test can only open a path, so this takes the site off the link. test/link.py doesn't.
fn copy_path(tab: BrowserTab) -> Text {
  tab.click("Copy link")
  link = tab.copied() else panic("nothing was copied")
  rest =
    link.strip_prefix("http://") else link.strip_prefix("https://") else panic("{link} has no site")
  (site, path) = rest.cut('/')
  expect not site.is_empty()
  "/{path else ""}"
}

fn link_to_headshots() -> Text {
  tab = open_with(["Headshot", "135 mm"])
  enter(tab, "Length", "4.37")
  tab.type("Job", "Søren & Co, room #2")
  link = copy_path(tab)
  tab.close()
  link
}

test "a link opens the same sheet on a phone, and only once" {
  phone = open_tab(link_to_headshots(), browser: "phone")
  expect chosen(phone) == ["Headshot", "135 mm"]
  expect (phone.value("Length"), phone.value("Job")) == ("4.37 m", "Søren & Co, room #2")
  phone.click("85 mm")
  phone.reload()
  expect chosen(phone) == ["Headshot", "85 mm"] and not phone.is_visible("Open the linked sheet?")
}

test "a link keeps her units" {
  tab = open_with([])
  tab.click("Feet")
  phone = open_tab(copy_path(tab), browser: "phone")
  expect phone.value("Length") == "17 ft 1 in"
}

test "a link asks before it replaces her choices" {
  link = link_to_headshots()
  tab = open_tab("/")
  tab.click("85 mm")
  tab.visit(link)
  expect tab.is_visible("Open the linked sheet?")
  (answer, lens) = each(("Keep mine", "85 mm"), ("Open it", "135 mm"))
  tab.click(answer)
  expect chosen(tab) == ["Headshot", lens]
}

test "a link asks even if only the room or the job's name differs, and Undo then starts afresh" {
  link = link_to_headshots()
  tab = open_tab("/")
  enter(tab, each("Length", "Job"), "6")
  tab.visit(link)
  tab.click("Open it")
  expect (tab.value("Length"), tab.value("Job")) == ("4.37 m", "Søren & Co, room #2")
  expect tab.is_disabled("Undo")
}

test "a link to the sheet that she already has asks nothing" {
  tab = open_tab(link_to_headshots())
  expect chosen(tab) == ["Headshot", "135 mm"] and not tab.is_visible("Open the linked sheet?")
}

test "a link that was cut short changes nothing" {
  tab = open_tab(link_to_headshots().first_bytes(40))
  wait(each(0s, 1h))
  expect tab.is_visible("That link is damaged, so nothing was changed.")
  expect chosen(tab) == ["Headshot", "135 mm"]
}

test "a link asks before it replaces a sheet that this tab hasn't heard of" {
  link = link_to_headshots()
  tab = open_tab("/", browser: "phone")
  hers = `{"plan":{"room":{"length":900,"width":300,"height":250},"choices":{"lens":"mm50"}}}`
  tab.store(:unsent, "job", hers, is_heard: false)
  tab.visit(link)
  expect tab.is_visible("Open the linked sheet?")
  tab.click("Keep mine")
  tab.reload()
  expect chosen(tab) == ["50 mm"] and tab.value("Length") == "9.00 m"
}

test "the question warns her that the job's name goes too" {
  link = link_to_headshots()
  tab = open_tab("/")
  tab.type("Job", "Acme, room 4")
  tab.visit(link)
  expect tab.has_text(css("dialog"), "whole sheet") and tab.has_text(css("dialog"), "job's name")
  expect not tab.has_text(css("dialog"), "Your kit")
}

fn link_with_a_zoom() -> Text {
  hers = kit_of([OwnedLens { shortest: 70, longest: 200 }], [134])
  tab = open_room(
    520,
    340,
    260,
    ["Head and shoulders", "70 mm", "1.34 m paper", "1.00 m gap"],
    hers,
  )
  copy_path(tab)
}

test "a link carries her kit, which outlasts Clear choices and a reload" {
  phone = open_tab(link_with_a_zoom(), browser: "phone")
  expect phone.count(css("dialog")) == 0 and phone.is_visible("Ready to tape")
  expect figure(phone, "Lens") == "70 mm, on the 70–200 mm zoom"
  phone.click("Clear choices")
  phone.reload()
  phone.click("My kit")
  expect kit_items(phone) == ["Full frame", "70–200 mm zoom", "1.34 m roll"]
}

test "a link asks before it replaces a kit that she has changed, and says so" {
  link = each(link_with_a_zoom(), earlier_link)
  phone = open_tab("/", browser: "phone")
  for label in ["My kit", "APS-C"] { phone.click(label) }
  phone.visit(link)
  expect phone.has_text(css("dialog"), "Your kit would be replaced too.")
  (answer, camera) = each(("Keep mine", "APS-C"), ("Open it", "Full frame"))
  phone.click(answer)
  expect figure(phone, "Camera") == camera
}

test "a link that has her own kit doesn't say that it would be replaced" {
  link = link_with_a_zoom()
  tab = open_tab("/")
  tab.click("85 mm")
  tab.visit(link)
  expect tab.is_visible("Open the linked sheet?") and not tab.has_text(css("dialog"), "Your kit")
}

// The page copied this before it had My kit.
const earlier_link: Text =
  "/#job=eyJwbGFuIjp7InJvb20iOnsibGVuZ3RoIjo1MjAsIndpZHRoIjozNDAsImhlaWdodC"
    + "I6MjYwfSwiY2hvaWNlcyI6eyJmcmFtaW5nIjoic2hvdWxkZXJzIiwibGVucyI6Im1tODUiLC"
    + "JiYWNrZHJvcCI6ImNtMTgwIiwiZ2FwIjoiY20xMDAifX0sInVuaXRzIjoibWV0cmljIiwidG"
    + "l0bGUiOiIifQ"

test "a link from before My kit opens with the sample kit and the same marks" {
  tab = open_tab(earlier_link)
  expect tab.is_visible("Full frame, 6 lenses, 6 rolls") and tab.is_visible("Ready to tape")
  expect marks_on_sheet(tab) == ["0.30 m", "1.30 m", "3.00 m", "3.70 m"]
}
