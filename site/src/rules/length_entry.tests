test "a side is read from 1 to 50 m" {
  cm = each(100, 437, 5000)
  expect read_side("{cm} cm", each(Units.metric, :imperial)) == cm
  expect read_side(each("99 cm", "50.01"), :metric) fails LengthMistake.out_of_range(100, 5000)
}

test "a roll is read from 0.50 to 5.00 m" {
  cm = each(50, 135, 500)
  expect read_roll("{cm} cm", each(Units.metric, :imperial)) == Backdrop(cm)
  expect read_roll(each("49 cm", "5.01"), :metric) fails LengthMistake.out_of_range(50, 500)
}

test "what isn't a length is unreadable" {
  typed = each("", "wide", "4 ft 12")
  expect read_side(typed, :imperial) fails LengthMistake.unreadable
  expect read_roll(typed, :imperial) fails LengthMistake.unreadable
}
