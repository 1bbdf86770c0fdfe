// The room's fields and sliders together, under a real mouse and a real finger.
import test_tabs { BrowserTab, css }
import ../helpers { open_phone }
import ../rules/room { Side }

with test_tabs

const thumb_width = 16.0

type Pointer = finger | mouse

// This needs 3.70 m of the sample room's 5.20.
fn open_85_mm_sheet() -> BrowserTab {
  tab = open_phone()
  for option in ["Head and shoulders", "85 mm", "1.80 m paper", "1.00 m gap"] { tab.click(option) }
  tab.reload()
  tab
}

// Where the middle of the thumb is at this size, from the slider's top left corner.
fn place_of(tab: BrowserTab, side: Side, cm: Int) -> (F64, F64) {
  slider = tab.bounding_box("{side.label} slider")
  fraction = F64(cm - 150) / if side == :height { 300.0 } else { 850.0 }
  (thumb_width / 2.0 + fraction * (slider.width - thumb_width), slider.height / 2.0)
}

// Presses the slider at the first size, moves through the rest, and lets go.
fn slide(tab: BrowserTab, pointer: Pointer, side: Side, sizes: [Int]) {
  slider = "{side.label} slider"
  for at, cm in sizes {
    (x, y) = place_of(tab, side, cm)
    match pointer {
      :finger => if at == 0 { tab.finger_down(slider, x, y) } else { tab.finger_move(slider, x, y) }
      :mouse => {
        tab.point_at(slider, x, y)
        if at == 0 { tab.pointer_down() }
      }
    }
  }

  if pointer == :finger { tab.finger_up() } else { tab.pointer_up() }
}

// Scrolls the page with a swipe that begins on the slider, at this size.
fn scroll_from(phone: BrowserTab, side: Side, cm: Int) {
  (x, y) = place_of(phone, side, cm)
  phone.finger_down("{side.label} slider", x, y)
  phone.finger_move("{side.label} slider", x, y - 64.0)
  phone.finger_up()
}

// The length in its field and on the sheet.
fn lengths(tab: BrowserTab) -> (Text, Text) {
  (tab.value("Length"), tab.texts(css("#room-entries dd"))[0])
}

test "a slider's length stands, though she had typed another before it" {
  set_time_limit(120s)
  tab = open_85_mm_sheet()
  tab.type("Length", "6")
  is_drag = each(true, false)
  slide(tab, each(Pointer.finger, :mouse), :length, if is_drag { [520, 305] } else { [290] })
  (length, short) = if is_drag { ("3.05 m", 65) } else { ("2.90 m", 80) }
  expect lengths(tab) == (length, length)
  expect tab.texts(css("#verdict strong")) == ["Room {short} cm too short."]

  tab.tap(if is_drag { "Print" } else { "Copy link" })
  expect lengths(tab) == (length, length)
  expect tab.texts(css(".stamp")) == ["Does not fit. Do not tape"]
}

test "a scroll that begins on a slider neither enters what she has typed nor loses it" {
  phone = open_85_mm_sheet()
  phone.type("Length", "6")
  scroll_from(phone, :length, 290)
  expect lengths(phone) == ("6", "5.20 m")
  phone.tap("Print")
  expect lengths(phone) == ("6.00 m", "6.00 m")
}
