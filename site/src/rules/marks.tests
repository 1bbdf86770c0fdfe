import ./setup { Backdrop, Lens }

const full_length = Layout.of(Setup {
  camera: :full_frame,
  framing: :full,
  lens: Lens(50),
  backdrop: Backdrop(272),
  gap: :cm100,
})

test "each mark is measured from the one before it on the floor" {
  expect tape_marks(full_length) == [
    Mark { place: :backdrop, letter: "A", at: 30, previous: 0 },
    Mark { place: :sitter, letter: "B", at: 130, previous: 30 },
    Mark { place: :paper_edge, letter: "C", at: 169, previous: 130 },
    Mark { place: :camera, letter: "D", at: 430, previous: 169 },
    Mark { place: :standing_limit, letter: "E", at: 500, previous: 430 },
  ]
}

test "two places on the same line both get a mark" {
  expect tape_marks(Layout { ..full_length, paper_edge: 130 })[1..3] == [
    Mark { place: :paper_edge, letter: "B", at: 130, previous: 30 },
    Mark { place: :sitter, letter: "C", at: 130, previous: 130 },
  ]
}
