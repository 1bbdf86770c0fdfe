import ./choices { Part }
import ./kit { OwnedLens, prime, sample_kit }
import ./setup { Camera }
import ./test_kits { Story, kit_of, largest_kit }

const office = Room { length: 480, width: 320, height: 250 }

fn available_lenses(choices: Choices) -> List<Int> {
  sample_kit.focal_lengths()
    .filter(lens => objections(:lens(lens), choices, office, sample_kit).is_empty())
    .map(lens => lens.focal_length)
}

expect completions(Choices {}, sample_kit).size == 6 * 6 * 6 * 6

expect Part.all.all(
  part => part.options(Choices {}, sample_kit).count(option => option.part() == part) == 6
)

expect best_setup(Choices {}, office, sample_kit) == Setup {
  camera: :full_frame,
  framing: :shoulders,
  lens: Lens(85),
  backdrop: Backdrop(180),
  gap: :cm150,
}

test "each choice narrows the lenses" {
  var choices = Choices {}
  expect available_lenses(choices) == [35, 50, 85, 105, 135, 200]
  choices.framing = :shoulders
  expect available_lenses(choices) == [50, 85, 105, 135]
  choices.gap = :cm150
  expect available_lenses(choices) == [50, 85, 105]
  choices.backdrop = Backdrop(100)
  expect available_lenses(choices) == [105]
}

test "the chosen lens doesn't count against the other lenses" {
  expect available_lenses(Choices { lens: Lens(200) }) == [35, 50, 85, 105, 135, 200]
}

test "the shortfall is the least that the open parts allow" {
  // With the smallest gap, this takes 30 + 50 + 400 + 70.
  expect objections(:lens(Lens(200)), Choices { framing: :shoulders }, office, sample_kit)
    == Objections { problems: [Problem { reason: :short_room, shortfall: 70 }] }
}

test "an option can be ruled out by parts that are still open" {
  // With this gap, a team needs either 50 mm and the widest paper, or 85 mm and a long room.
  (team, room) = (Choices { framing: :team }, Room { length: 684, width: 415, height: 250 })
  expect not objections(:gap(:cm75), team, room, sample_kit).is_empty()
  expect objections(:gap(:cm75), team, Room { ..room, width: 416 }, sample_kit).is_empty()
  expect objections(:gap(:cm75), team, Room { ..room, length: 685 }, sample_kit).is_empty()
}

test "a short room is blamed, though a lens that crowds the sitter would miss by less" {
  expect conflicts(Choices { framing: :shoulders }, Room { ..office, length: 220 }, sample_kit)
    == Objections { problems: [Problem { reason: :short_room, shortfall: 30 }] }
}

test "the suggested lens is the one that's most like 85 mm on full frame" {
  // These are like 77, 100 and 83 mm. On Micro Four Thirds, 35 mm is as near.
  (camera, mm) =
    each((Camera.aps_c, 50), (Camera.micro_four_thirds, 50), (Camera.medium_format, 105))
  hers = kit_of(sample_kit.lenses, [180], camera)
  expect best_setup(Choices {}, office, hers).lens.focal_length == mm
}

test "suggestions come from her kit" {
  hers = kit_of([prime(300), OwnedLens { shortest: 28, longest: 75 }], [100, 272, 160])
  best = best_setup(Choices {}, office, hers)
  expect (best.lens, best.backdrop) == (Lens(75), Backdrop(160))
}

test "choices that have left the kit count against a setup, beside its other troubles" {
  choices = Choices { framing: :shoulders, lens: Lens(200), backdrop: Backdrop(180) }
  expect conflicts(choices, office, kit_of([prime(85)], [136])) == Objections {
    missing: [:lens(Lens(200)), :backdrop(Backdrop(180))],
    problems: [Problem { reason: :short_room, shortfall: 70 }],
  }
}

expect completions(Choices {}, largest_kit()).size == 6 * 24 * 8 * 6

test "any kit's options rise strictly, and the search has them in the same order" (story: Story) {
  hers = story.kit()
  for (part, searched) in [
    (Part.lens, hers.focal_lengths().map(it => Option.lens(it))),
    (Part.backdrop, hers.backdrops().map(it => Option.backdrop(it))),
  ] {
    options = part.options(story.choices(hers), hers)
    expect options.filter(option => option.is_in(hers)) == searched
    for at in 1..options.size { expect size_of(options[at - 1]) < size_of(options[at]) }
  }
}

fn size_of(option: Option) -> Int {
  match option {
    :lens(lens) => lens.focal_length
    :backdrop(backdrop) => backdrop.width
    else => panic("only lenses and rolls have a size")
  }
}
