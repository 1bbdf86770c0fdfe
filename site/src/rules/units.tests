import ./room { Span }

const metric = Units.metric
const imperial = Units.imperial

test "lengths are written as a tape reads" {
  expect [30, 205, 1200].map(cm => metric.length(cm)) == ["0.30 m", "2.05 m", "12.00 m"]
  expect [20, 30, 205].map(cm => imperial.length(cm)) == ["8 in", "1 ft 0 in", "6 ft 9 in"]
}

test "a distance is the difference of the marks that are shown" {
  // By itself, 50 cm is nearer to 1 ft 8 in.
  expect (imperial.length(30), imperial.length(80)) == ("1 ft 0 in", "2 ft 7 in")
  expect imperial.between(30, 80) == "1 ft 7 in"
}

test "rounding never flatters the fit" {
  expect (metric.shortfall(99), metric.shortfall(100)) == ("99 cm", "1.00 m")
  expect (imperial.shortfall(1), imperial.shortfall(3)) == ("1 in", "2 in")
  expect (imperial.spare(2), imperial.spare(5)) == ("0 in", "1 in")
}

test "metric lengths are read" {
  expect metric.read(each("4.35", " 4,35 ", "4.35m", "4.35 M", "435 cm", "4350mm", "4.3599")) == 435
  expect imperial.read("4.35 m") == 435
}

test "feet and inches are read" {
  expect imperial.read(each("14.5", "14 6", "14 ft 6", "14'6\"", "14’ 6”", "174 in")) == 441
  expect metric.read(each("14 ft 6 in", "14.5 feet")) == 441
}

test "anything else isn't a length" {
  units = each(metric, imperial)
  expect units.read(each("", "m", "-4", "4.2.1", "four", "4 x 3", "1e3", "99999999999999999999"))
    is none
  expect metric.read("4 20") is none
}

test "what's written reads back" (cm: Span) {
  expect metric.read(metric.length(cm)) == cm
  expect imperial.read(imperial.length(cm)).map(read => imperial.length(read))
    == imperial.length(cm)
}
