import test_tabs { BrowserTab, css, open_tab }

pub fn enter(tab: BrowserTab, field: Str, text: Str) {
  tab.type(field, text)
  tab.press("enter")
}

// Opens the sample room, which is 5.20 by 3.40 by 2.60, and chooses these options.
pub fn open_with(options: [Str]) -> BrowserTab {
  tab = open_tab("/")
  for option in options { tab.click(option) }
  expect chosen(tab).size == options.size
  tab
}

// These take 30 + 150 + 210 + 70 = 460 of the room's length.
pub fn open_ready() -> BrowserTab {
  open_with(["Head and shoulders", "105 mm", "1.36 m paper", "1.50 m gap"])
}

pub fn chosen(tab: BrowserTab) -> List<Text> { tab.texts(css(".option[aria-pressed=true] strong")) }

pub fn number(tab: BrowserTab, selector: Str, attribute: Str) -> F64 {
  tab.attribute(css(selector), attribute)?.to_float() else panic("{selector} has no {attribute}")
}

// The floor plan's units to a centimetre, found by measuring the room as it's drawn.
pub fn plan_factor(tab: BrowserTab, room_length: Int) -> F64 {
  number(tab, ".floor", "width") / F64(room_length)
}

// Where a mark is, as someone with a ruler would measure it on the floor plan.
pub fn measured_mark(tab: BrowserTab, place: Str, room_length: Int) -> Int {
  from_wall = number(tab, ".mark-{place} line", "x1") - number(tab, ".floor", "x")
  (from_wall / plan_factor(tab, room_length)).round().to_int() else panic("the plan has no size")
}
