import ./choices { Part }

const office = Room { length: 480, width: 320, height: 250 }

fn available_lenses(choices: Choices) -> List<Int> {
  kit.sample_lenses
    .filter(lens => objections(:lens(lens), choices, office).is_empty())
    .map(lens => lens.focal_length)
}

expect completions(Choices {}).size == 6 * 6 * 6 * 6
expect Part.all.all(part => part.options().count(option => option.part() == part) == 6)
expect best_setup(Choices {}, office) == usual

test "each choice narrows the lenses" {
  var choices = Choices {}
  expect available_lenses(choices) == [35, 50, 85, 105, 135, 200]
  choices.framing = :shoulders
  expect available_lenses(choices) == [50, 85, 105, 135]
  choices.gap = :cm150
  expect available_lenses(choices) == [50, 85, 105]
  choices.backdrop = Backdrop(100)
  expect available_lenses(choices) == [105]
}

test "the chosen lens doesn't count against the other lenses" {
  expect available_lenses(Choices { lens: Lens(200) }) == [35, 50, 85, 105, 135, 200]
}

test "the shortfall is the least that the open parts allow" {
  // With the smallest gap, this takes 30 + 50 + 400 + 70.
  expect objections(:lens(Lens(200)), Choices { framing: :shoulders }, office)
    == [Problem { reason: :short_room, shortfall: 70 }]
}

test "an option can be ruled out by parts that are still open" {
  // With this gap, a team needs either 50 mm and the widest paper, or 85 mm and a long room.
  (team, room) = (Choices { framing: :team }, Room { length: 684, width: 415, height: 250 })
  expect not objections(:gap(:cm75), team, room).is_empty()
  expect objections(:gap(:cm75), team, Room { ..room, width: 416 }).is_empty()
  expect objections(:gap(:cm75), team, Room { ..room, length: 685 }).is_empty()
}

test "a short room is blamed, though a lens that crowds the sitter would miss by less" {
  expect conflicts(Choices { framing: :shoulders }, Room { ..office, length: 220 })
    == [Problem { reason: :short_room, shortfall: 30 }]
}
