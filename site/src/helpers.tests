import codec
import json
import random
import test_tabs { BrowserTab, css, open_blank_tab, open_tab }
import ./rules/choices { Choices, Option, Part }
import ./rules/kit { Kit, OwnedLens, sample_kit }
import ./rules/plan { Plan, Status }
import ./rules/room { Room, Span }
import ./rules/saved_job { Job }
import ./rules/setup { Camera, Framing, Gap, Lens }
import ./rules/test_kits { kit_of, sample_on }
import ./rules/units { Units }
import ./wording

pub fn enter(tab: BrowserTab, field: Str, text: Str) {
  tab.type(field, text)
  tab.press("enter")
}

// Opens the sample room, which is 5.20 by 3.40 by 2.60, and chooses these options.
pub fn open_with(options: [Str]) -> BrowserTab {
  tab = open_tab("/")
  for option in options { tab.click(option) }
  expect chosen(tab).size == options.size
  tab
}

// These take 30 + 150 + 210 + 70 = 460 of the room's length.
pub fn open_ready() -> BrowserTab {
  open_with(["Head and shoulders", "105 mm", "1.36 m paper", "1.50 m gap"])
}

// A link to this room and these options, which needn't fit it.
fn link_to(room: Room, names: [Text], hers: Kit) -> Text {
  var choices = Choices {}
  for name in names {
    choices = choices.choosing(option_named(name, :metric, hers))
  }

  sheet = Job { plan: Plan { room, choices, kit: hers } }
  "/#job={codec.base64_url(json.encode(sheet))}"
}

// The sides are in centimetres.
pub fn open_room(
  length: Span,
  width: Span,
  height: Span,
  names: [Text],
  hers: Kit = sample_kit,
) -> BrowserTab {
  open_tab(link_to(Room { length, width, height }, names, hers))
}

// It needs a length of 3.70 m on Full frame, and 4.61 m on APS-C. There's nothing to undo.
pub fn open_85_mm_sheet(
  camera: Camera = :full_frame,
  length: Span = 520,
  on_phone: Bool = false,
) -> BrowserTab {
  options: List<Text> = ["Head and shoulders", "85 mm", "1.80 m paper", "1.00 m gap"]
  link = link_to(Room { length, width: 340, height: 260 }, options, sample_on(camera))
  if on_phone { open_phone(address: link) } else { open_tab(link) }
}

pub fn option_named(name: Str, units: Units, hers: Kit) -> Option {
  options = Part.all.flat_map(part => part.options(Choices {}, hers))
  options.first_where(it => wording.name(it, units) == name) else panic("there's no {name}")
}

pub fn open_phone(address: Str = "/") -> BrowserTab {
  phone = open_blank_tab()
  phone.add_touch_screen()
  phone.resize(390, 800)
  phone.visit(address)
  phone
}

// The tab takes the sheet as it would from another tab, without reloading.
pub fn show(tab: BrowserTab, sheet: Job) { tab.store(:unsent, "job", json.encode(sheet)) }

// A sheet for each of the sample's lenses with this framing, in rooms where some setups fit and
// others don't. The other cameras have one each, which include the widest view and the narrowest.
pub fn varied_sheets(framing: Framing) -> List<Job> {
  var dice = random.new(Int(framing))
  var sheets = List<Job>()
  zoom = OwnedLens { shortest: 12, longest: 300 }
  others = [
    (Camera.aps_c, Lens(70)),
    (Camera.micro_four_thirds, Lens(300)),
    (Camera.medium_format, Lens(12)),
  ].map(((camera, lens)) => (kit_of([zoom], [51, 135, 271, 500], camera), lens))
  for (hers, lens) in sample_kit.focal_lengths().map(it => (sample_kit, it)) + others {
    room = Room {
      length: 300 + dice.below(800),
      width: 220 + dice.below(300),
      height: 220 + dice.below(100),
    }

    choices = Choices {
      framing,
      lens,
      backdrop: hers.rolls.get(dice.below(8)),
      gap: Gap.all.get(dice.below(8)),
    }

    sheets.push(Job { plan: Plan { room, choices, kit: hers }, units: Units.all[dice.below(2)] })
  }

  sheets
}

test "the varied sheets have every status, in both units" {
  (status, units) = (each(Status.draft, :ready, :conflict), each(Units.metric, :imperial))
  sheets = Framing.all.flat_map(varied_sheets)
  expect sheets.any(sheet => sheet.plan.status() == status and sheet.units == units)
}

pub fn chosen(tab: BrowserTab) -> List<Text> { tab.texts(css(".option[aria-pressed=true] strong")) }

// The figure under this heading on the sheet.
pub fn figure(tab: BrowserTab, heading: Str) -> Text {
  at = tab.texts(css(".sheet dt")).find(heading) else panic("the sheet has no {heading}")
  tab.texts(css(".sheet dd"))[at]
}

// The length, the width and the ceiling, as the sheet gives them.
pub fn room_on_sheet(tab: BrowserTab) -> List<Text> {
  ["Room length", "Room width", "Room height"].map(heading => figure(tab, heading))
}

// How far each mark is from the wall, as the sheet gives it.
pub fn marks_on_sheet(tab: BrowserTab) -> List<Text> { tab.texts(css("td.from-wall")) }

pub fn number(tab: BrowserTab, selector: Str, attribute: Str) -> F64 {
  tab.attribute(css(selector), attribute)?.to_float() else panic("{selector} has no {attribute}")
}

// Each number in an attribute such as viewBox, points or transform.
pub fn numbers(tab: BrowserTab, selector: Str, attribute: Str) -> List<F64> {
  var text = tab.attribute(css(selector), attribute) else ""
  for mark in ["(", ")", ","] { text = text.replace(mark, " ") }
  text.words().list().filter_map(word => word.to_float())
}

// The floor plan's units to a centimetre, found by measuring the room as it's drawn.
pub fn plan_factor(tab: BrowserTab, room_length: Int) -> F64 {
  number(tab, ".floor", "width") / F64(room_length)
}

// Where a mark is, as someone with a ruler would measure it on the floor plan.
pub fn measured_mark(tab: BrowserTab, place: Str, room_length: Int) -> Int {
  from_wall = number(tab, ".mark-{place} line", "x1") - number(tab, ".floor", "x")
  (from_wall / plan_factor(tab, room_length)).round().to_int() else panic("the plan has no size")
}

// These three need My kit to be open.
pub fn add_lens(tab: BrowserTab, typed: Str) { enter(tab, "New lens", typed) }

pub fn add_roll(tab: BrowserTab, typed: Str) { enter(tab, "New roll", typed) }

pub fn kit_items(tab: BrowserTab) -> List<Text> {
  tab.texts(css("#kit :is([aria-pressed=true], li)"))
}

pub fn options_for(tab: BrowserTab, part: Part) -> List<Text> {
  tab.texts(css("#options-{part.name} strong"))
}
