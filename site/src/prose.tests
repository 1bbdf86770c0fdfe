import test_tabs { BrowserTab, css }
import ./helpers { enter, open_phone, open_room }

with test_tabs

test "on a phone, the verdict keeps 85 mm on one line" {
  phone = open_phone()
  line = phone.bounding_box(css("#verdict strong"))
  expect phone.bounding_box(css("#verdict span", showing: "85 mm")).height <= line.height
}

// Each number that has a unit after it, as in "85 mm".
fn measures(texts: [Text]) -> List<Text> {
  plain = texts.join(" ").replace(",", "").replace(".", "").replace("?", "")
  words = plain.words().list()
  var found = List<Text>()
  for at in 1..words.size {
    if words[at - 1].to_int() is not none and words[at] is "mm" | "cm" | "m" | "ft" | "in" {
      found.push("{words[at - 1]} {words[at]}")
    }
  }

  found
}

fn expect_numbers_with_their_units(tab: BrowserTab) {
  sentences = tab.texts(css("p, h2, h3, .offer, .mistake"))
  quantities = tab.texts(css(".quantity"))
  expect measures(quantities) == measures(sentences)
  expect not quantities.any(quantity => quantity.ends_with("ft"))

  // Two lines of even the small print are taller than this.
  expect tab.bounding_boxes(css(".quantity")).all(box => box.height < 26.0)
}

test "no sentence parts a number from its unit, or feet from their inches" {
  set_time_limit(120s)
  tab = open_room(520, 340, 260, ["Head and shoulders", "105 mm", "1.50 m gap"])
  tab.resize(320, 720)
  tab.click(each("Metres", "Feet"))
  enter(tab, "Width", "99")

  // These give a draft, a conflict with offers, and one with only advice.
  for length in ["5 m", "4.3 m", "1.2 m"] {
    enter(tab, "Length", length)
    if length == "1.2 m" { enter(tab, "Ceiling", "1.6 m") }
    tab.click("200 mm")
    expect_numbers_with_their_units(tab)
    tab.press("escape")
  }
}
