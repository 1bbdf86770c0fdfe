// The room's fields and sliders together, under a real mouse and a real finger.
import random
import test_tabs { BrowserTab, css, open_tab, wait }
import ../helpers { chosen, enter, figure, open_85_mm_sheet, open_phone, open_with, room_on_sheet }
import ../rules/room { Room, Side, Span }
import ../rules/units { Units }

with test_tabs

const thumb_width = 16.0
const near_top_left = (15.0, 10.0)

type Pointer = finger | mouse

// Where the middle of the thumb is at this size, from the slider's top left corner.
fn place_of(tab: BrowserTab, side: Side, cm: Int) -> (F64, F64) {
  slider = tab.bounding_box("{side.label} slider")
  fraction = F64(cm - 150) / if side == :height { 300.0 } else { 850.0 }
  (thumb_width / 2.0 + fraction * (slider.width - thumb_width), slider.height / 2.0)
}

// Presses the slider at the first size, moves through the rest, and doesn't let go.
fn hold(tab: BrowserTab, pointer: Pointer, side: Side, sizes: [Int]) {
  slider = "{side.label} slider"
  for at, cm in sizes {
    (x, y) = place_of(tab, side, cm)
    match pointer {
      :finger => if at == 0 { tab.finger_down(slider, x, y) } else { tab.finger_move(slider, x, y) }
      :mouse => {
        tab.point_at(slider, x, y)
        if at == 0 { tab.pointer_down() }
      }
    }
  }
}

fn slide(tab: BrowserTab, pointer: Pointer, side: Side, sizes: [Int]) {
  hold(tab, pointer, side, sizes)
  if pointer == :finger { tab.finger_up() } else { tab.pointer_up() }
}

// Scrolls the page with a swipe that begins at this place on the target. The rest are pixels too.
fn scroll_from(
  phone: BrowserTab,
  target: Str,
  place: (F64, F64),
  across: F64 = 0.0,
  up: F64 = 64.0,
) {
  phone.hover(css("h1"))  // This scrolls back to the top, and leaves the focus where it is.
  (x, y) = place
  phone.finger_down(target, x, y)
  phone.finger_move(target, x + across, y - up)
  phone.finger_up()
  expect phone.bounding_box(css("header.masthead")).y < 0.0
}

// The length in its field and on the sheet.
fn lengths(tab: BrowserTab) -> (Text, Text) { (tab.value("Length"), figure(tab, "Room length")) }

test "a drag of a slider is undone in one step" {
  tab = open_with(["Headshot"])
  slide(tab, :mouse, :length, [420, 370, 320])
  expect tab.value("Length") == "3.20 m"
  slide(tab, :mouse, :length, [320, 265, 210])
  expect tab.value("Length") == "2.10 m"
  expect chosen(tab) == ["Headshot"] and tab.value("Width") == "3.40 m"
  tab.click("Undo")
  expect tab.value("Length") == "3.20 m"
  tab.click("Undo")
  expect tab.value("Length") == "5.20 m"
}

test "a finger can tap a slider or drag it, and that's one step to undo" {
  phone = open_phone()
  (to, length) = each((210, "2.10 m"), (890, "8.90 m"))
  slide(phone, :finger, :length, [210, to])
  expect phone.value("Length") == length
  phone.click("Undo")
  expect phone.value("Length") == "5.20 m" and phone.is_disabled("Undo")
}

test "a slider's length stands, though she had typed another before it" {
  set_time_limit(120s)
  tab = open_85_mm_sheet(on_phone: true)
  tab.type("Length", "6")
  is_drag = each(true, false)
  slide(tab, each(Pointer.finger, :mouse), :length, if is_drag { [520, 305] } else { [290] })
  (length, short) = if is_drag { ("3.05 m", 65) } else { ("2.90 m", 80) }
  expect lengths(tab) == (length, length)
  expect tab.texts(css("#verdict strong")) == ["Room {short} cm too short."]

  tab.tap(if is_drag { "Print" } else { "Copy link" })
  expect lengths(tab) == (length, length)
  expect tab.texts(css(".stamp")) == ["Does not fit. Do not tape"]
}

test "a drag that ends where it began is a step of Undo, which a scroll doesn't take back" {
  set_time_limit(120s)
  (length, before, path, after, verdict) = each(
    (461, "4.61 m", [460, 700, 460], "4.60 m", "Room 1 cm too short."),
    (1200, "12.00 m", [1000, 700, 1000], "10.00 m", "It fits, with space for you to stand."),
  )
  tab = open_85_mm_sheet(camera: :aps_c, length: length, on_phone: true)
  slide(tab, each(Pointer.finger, :mouse), :length, path)
  expect lengths(tab) == (after, after) and tab.texts(css("#verdict strong")) == [verdict]
  expect tab.is_enabled("Undo")

  scroll_from(tab, "Length slider", place_of(tab, :length, 290))
  expect lengths(tab) == (after, after)
  tab.click("Undo")
  expect lengths(tab) == (before, before)
  expect tab.is_visible("Ready to tape") and tab.is_disabled("Undo")
}

test "a drag that leaves the room as it was is no step of Undo" {
  tab = open_85_mm_sheet(camera: :aps_c, on_phone: true)
  slide(tab, each(Pointer.finger, :mouse), :length, [520, 800, 520])
  expect lengths(tab) == ("5.20 m", "5.20 m") and tab.is_disabled("Undo")
}

test "a drag with a mouse is one step of Undo, wherever the focus was" {
  tab = open_85_mm_sheet(on_phone: true)
  if each(true, false) { tab.type("Length", "6") } else { slide(tab, :mouse, :length, [900, 600]) }
  slide(tab, :mouse, :width, [800, 400])
  tab.click("Undo")
  expect (tab.value("Length"), tab.value("Width")) == ("6.00 m", "3.40 m")
  tab.click("Undo")
  expect tab.value("Length") == "5.20 m" and tab.is_disabled("Undo")
}

test "a change in the middle of a drag is a step of its own, after the drag's" {
  tab = open_85_mm_sheet()
  hold(tab, :mouse, :length, [600, 700])
  expect tab.is_disabled("Undo")
  tab.press("right")
  tab.pointer_up()
  for length in ["7.05 m", "7.00 m"] {
    expect lengths(tab) == (length, length)
    tab.click("Undo")
  }

  expect lengths(tab) == ("5.20 m", "5.20 m") and tab.is_disabled("Undo")
}

test "Undo in the middle of a drag takes back the drag" {
  tab = open_85_mm_sheet()
  hold(tab, :mouse, :length, [600, 700])
  tab.press("ctrl+z")
  tab.pointer_up()
  expect lengths(tab) == ("5.20 m", "5.20 m") and tab.is_disabled("Undo")
  tab.click("Redo")
  expect lengths(tab) == ("7.00 m", "7.00 m")
}

test "a drag is no step of Undo if another tab changes the sheet before she lets go" {
  (first, second) = (open_85_mm_sheet(), open_tab("/"))
  hold(first, :mouse, :length, [600, 700])
  second.press_in("50 mm", "enter")
  first.pointer_up()
  expect (figure(first, "Lens"), figure(first, "Room length")) == ("50 mm", "7.00 m")
  expect first.is_disabled("Undo")
}

test "a scroll that begins on a slider leaves the room as it was" {
  phone = open_phone()
  scroll_from(phone, "Length slider", near_top_left, up: 120.0)
  expect phone.value("Length") == "5.20 m"
}

test "a scroll that begins on a slider neither enters what she has typed nor loses it" {
  phone = open_85_mm_sheet(on_phone: true)
  phone.type("Length", "6")
  scroll_from(phone, "Length slider", place_of(phone, :length, 290))
  expect lengths(phone) == ("6", "5.20 m")
  phone.tap("Print")
  expect lengths(phone) == ("6.00 m", "6.00 m")
}

test "a scroll changes nothing, even if it goes as far across as up" {
  phone = open_85_mm_sheet(on_phone: true)
  scroll_from(phone, "Length slider", place_of(phone, :length, 290), across: 64.0)
  expect lengths(phone) == ("5.20 m", "5.20 m") and phone.value("Length slider") == "520"
  expect phone.is_disabled("Undo")
}

test "a swipe that scrolls the page changes nothing, wherever it begins" {
  set_time_limit(120s)
  phone = open_phone()
  enter(phone, "Length", "12.37")
  for label in ["Headshot", "Undo"] { phone.click(label) }
  before = phone.screen()

  across = each(0.0, 40.0)
  sliders = Side.all.map(side => "{side.label} slider")
  for target in sliders + ["Length", "Use the other wall", "Half length", "3.56 m paper"] {
    phone.tap(css("h1"))  // This takes the focus off the controls.
    scroll_from(phone, target, near_top_left, across, up: 70.0)
    wait(1s)
    expect phone.screen() == before
  }

  phone.click("Undo")
  expect phone.value("Length") == "5.20 m"
}

// What she has given: the room, each one before it, and a side that's typed but not yet entered.
data Given { room: Room, earlier: List<Room> = [], typed: (Side, Span)? = none }

fn Given.set(edit self, side: Side, cm: Span) {
  if cm != @room.span(side) { @earlier.push(@room) }
  @room = @room.resized(side, cm)
}

fn Given.leave_field(edit self) {
  if @typed.take() is some((side, cm)) { @set(side, cm) }
}

// A mouse takes her out of the field. A finger doesn't, so it only overtakes that side's typing.
fn Given.slide(edit self, pointer: Pointer, side: Side, cm: Span) {
  if pointer == :mouse { @leave_field() }
  if @typed?.0 == side { @typed = none }
  @set(side, cm)
}

fn Given.field(self, side: Side) -> Text {
  if @typed is some((typed_side, cm)) and typed_side == side { return "{cm} cm" }
  Units.metric.length(@room.span(side))
}

type Gesture =
  | typing
  | enter
  | leave
  | tap(Pointer)
  | drag(Pointer)
  | drag_back(Pointer)
  | scroll(across: F64)

const gestures: List<Gesture> = [
  :typing, :typing, :typing, :typing, :typing, :enter, :leave,
  :tap(:finger), :tap(:mouse), :drag(:finger), :drag(:mouse),
  :drag_back(:finger), :drag_back(:mouse), :scroll(0.0), :scroll(64.0),
]

fn make(tab: BrowserTab, gesture: Gesture, side: Side, pick: Size, edit given: Given) {
  most = if side == :height { 450 } else { 1000 }
  (from, to) = (150 + pick / 1000 * 5 % (most - 145), 150 + pick % 1000 * 5 % (most - 145))
  match gesture {
    :typing => {
      if given.typed?.0 != side { given.leave_field() }
      given.typed = (side, 100 + pick % 1100)
      tab.type(side.label, given.field(side))
    }
    :enter | :leave => {
      if gesture == :enter and given.typed is not none {
        tab.press("enter")
      } else {
        tab.tap(css("h1"))
      }

      given.leave_field()
    }
    :tap(pointer) => {
      // A press on the thumb gives no size, and a mouse's may first move that to what she typed.
      thumbs: List<Int> = [given.room.span(side), given.typed?.1 else given.room.span(side)]
      if thumbs.any(cm => (cm.clamp(150, most) - to).abs() < most / 10) { return }
      slide(tab, pointer, side, [to])
      given.slide(pointer, side, to)
    }
    :drag(pointer) => {
      slide(tab, pointer, side, [from, 150, most, to])
      given.slide(pointer, side, to)
    }
    :drag_back(pointer) => {
      thumb = (given.room.span(side).clamp(150, most) + 2) / 5 * 5
      slide(tab, pointer, side, [thumb, 150, most, thumb])
      given.slide(pointer, side, thumb)
    }
    :scroll(across) => scroll_from(
      tab,
      "{side.label} slider",
      place_of(tab, side, from),
      across: if side == :height { -across } else { across },
    )
  }
}

fn expect_given(tab: BrowserTab, given: Given) {
  expect Side.all.map(side => tab.value(side.label)) == Side.all.map(side => given.field(side))
  expect room_on_sheet(tab) == Side.all.map(side => Units.metric.length(given.room.span(side)))
  expect tab.is_disabled("Undo") == given.earlier.is_empty()
}

test "however she types, slides and scrolls, her last sizes stand, and Undo retraces them" {
  set_time_limit(120s)
  var dice = random.new(each(0..4))
  tab = open_phone()
  var given = Given { room: Room { length: 520, width: 340, height: 260 } }
  var side = Side.length
  for _ in 0..40 {
    // She mostly stays with one side, since that's where her sizes can clash.
    side = Side.all.get(dice.below(6)) else side
    make(tab, gestures[dice.below(gestures.size)], side, dice.below(1_000_000), edit given)
    wait(1s)
    expect_given(tab, given)
  }

  given.leave_field()
  while given.earlier.pop() is some(room) {
    tab.click("Undo")
    given.room = room
    expect_given(tab, given)
  }
}
