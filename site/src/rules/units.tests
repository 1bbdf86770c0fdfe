import ./room { Span, longest_span, shortest_span }

const metric = Units.metric
const imperial = Units.imperial

test "lengths are written as a tape reads" {
  expect [30, 205, 1200].map(cm => metric.length(cm)) == ["0.30 m", "2.05 m", "12.00 m"]
  expect [20, 30, 205].map(cm => imperial.length(cm)) == ["8 in", "1 ft 0 in", "6 ft 9 in"]
}

test "a distance is the difference of the marks that are shown" {
  // By itself, 50 cm is nearer to 1 ft 8 in.
  expect (imperial.length(30), imperial.length(80)) == ("1 ft 0 in", "2 ft 7 in")
  expect imperial.between(30, 80) == "1 ft 7 in"
}

test "rounding never flatters the fit" {
  expect (metric.shortfall(99), metric.shortfall(100)) == ("99 cm", "1.00 m")
  expect (imperial.shortfall(1), imperial.shortfall(3)) == ("1 in", "2 in")
  expect (imperial.spare(2), imperial.spare(5)) == ("0 in", "1 in")
}

test "metric lengths are read" {
  expect metric.read(each("4.35", " 4,35 ", "4.35m", "4.35 M", "435 cm", "4350mm", "4.3599")) == 435
  expect imperial.read("4.35 m") == 435
}

test "metres can be spelled out" { expect metric.read(each("4.2 metres", "4.2 meters")) == 420 }

test "feet and inches are read" {
  expect imperial.read(each("14.5", "14 6", "14 ft 6", "14'6\"", "14’ 6”", "174 in")) == 441
  expect metric.read(each("14 ft 6 in", "14.5 feet")) == 441
}

test "every unit is read by each of its names" (number: u16, units: Units, is_spaced: Bool) {
  for (names, tenths_of_a_mm) in [
    ("mm millimetre millimetres millimeter millimeters", 10),
    ("cm centimetre centimetres centimeter centimeters", 100),
    ("m metre metres meter meters Metres", 10_000),
    ("in inch inches", 254),
    ("ft foot feet Feet", 3048),
  ] {
    for name in names.words() {
      typed = if is_spaced { "{number} {name}" } else { "{number}{name}" }
      expect units.read(typed) == Int(number) * tenths_of_a_mm / 100
    }
  }
}

type Feet = Int where 0 <= it <= 200
type TenthsOfAnInch = Int where 0 <= it <= 2000

test "inches are read after feet just when there are fewer than 12, however they're written" (
  ft: Feet,
  drawn: TenthsOfAnInch,
) {
  for tenths in [drawn, drawn % 120, 119, 120] {
    whole = "{tenths / 10}"
    for inches in if tenths % 10 == 0 {
      [whole, "{whole}.0"]
    } else {
      ["{whole}.{tenths % 10}", "{whole},{tenths % 10}"]
    } {
      wanted = if tenths < 120 { (ft * 120 + tenths) * 254 / 1000 } else { none }
      expect imperial.read("{ft} {inches}") == wanted
      for units in Units.all {
        for typed in ["{ft} ft {inches}", "{ft} feet {inches} inches", "{ft}'{inches}\""] {
          expect units.read(typed) == wanted
        }

        expect units.read("{inches} in") == tenths * 254 / 1000
      }
    }
  }
}

test "a comma anywhere in a number is a decimal point, unless it marks thousands of millimetres" (
  number: u16,
  units: Units,
) {
  written = "{number}"
  for at in 1..written.size {
    (before, after) = (written[..at], written[at..])
    for unit in ["mm", " mm", " Millimetres"] {
      meant = if after.size == 3 { written } else { "{before}.{after}" }
      expect units.read("{before},{after}{unit}") == units.read("{meant}{unit}")
    }

    for unit in ["", " cm", " m", " metres", " ft", " in"] {
      expect units.read("{before},{after}{unit}") == units.read("{before}.{after}{unit}")
    }
  }

  expect units.read("{Int(number).with_commas()} mm") == Int(number) / 10
}

test "anything else isn't a length" {
  units = each(metric, imperial)
  expect units.read(each("", "m", "-4", "4.2.1", "four", "4 x 3", "1e3", "99999999999999999999"))
    is none
  expect metric.read("4 20") is none
  expect [",500 mm", "1500.5,000 mm", "4,200,5 mm", "420,0.5 mm"].all(
    typed => units.read(typed) is none
  )
}

test "what's written reads back" (cm: Span) {
  expect metric.read(metric.length(cm)) == cm
  expect imperial.read(imperial.length(cm)).map(read => imperial.length(read))
    == imperial.length(cm)
}

// What someone takes a written length to be, in tenths of a millimetre. It doesn't use `read`.
fn understood(written: Str) -> Int {
  match written.words().list() {
    [cm, "cm"] => digits(cm) * 100
    [m, "m"] if m.find('.') == m.size - 3 => digits(m.replace(".", "")) * 100
    [inches, "in"] => digits(inches) * 254
    [ft, "ft", inches, "in"] if digits(inches) < 12 => (digits(ft) * 12 + digits(inches)) * 254
    else => panic("{written} isn't a length")
  }
}

fn digits(text: Str) -> Int { text.parse_digits(10) else panic("{text} isn't a number") }

test "every length up to the longest wall is written truly, and rounded the safe way" {
  for cm in 0..=longest_span {
    exact = cm * 100
    for written in [metric.length(cm), metric.shortfall(cm), metric.spare(cm)] {
      expect understood(written) == exact
    }

    expect (understood(imperial.length(cm)) - exact).abs() <= 127
    expect exact <= understood(imperial.shortfall(cm)) < exact + 254
    expect exact - 254 < understood(imperial.spare(cm)) <= exact
  }
}

test "measuring from the last mark lands on the mark as it's written" (
  a: Span,
  b: Span,
  units: Units,
) {
  (last, next) = (min(a, b), max(a, b))
  expect understood(units.length(last)) + understood(units.between(last, next))
    == understood(units.length(next))
}

test "no room that's typed in feet and inches is taken to be larger than it is" {
  for inches in 0..=2000 {
    cm = imperial.read("{inches / 12} ft {inches % 12} in") else panic("it wasn't read")
    expect cm * 100 <= inches * 254 < (cm + 1) * 100
  }
}

test "every size that she can be told to ask for is enough, typed as it's written" {
  (shown_in, typed_in) = (each(metric, imperial), each(metric, imperial))
  for cm in shortest_span..=longest_span {
    read = typed_in.read(shown_in.at_least(cm)) else panic("it wasn't read")
    expect cm <= read <= if shown_in == metric { cm } else { cm + 2 }
  }
}
