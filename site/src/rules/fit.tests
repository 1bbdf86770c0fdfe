import ./setup { Backdrop, Lens }

// This needs a room that's 420 long, 196 wide and 190 high.
const classic = Setup {
  camera: :full_frame,
  framing: :shoulders,
  lens: Lens(85),
  backdrop: Backdrop(136),
  gap: :cm150,
}

const hall = Room { length: 2000, width: 1000, height: 500 }

test "a setup fits a room with nothing to spare" {
  expect fits(classic, Room { length: 420, width: 196, height: 190 })
}

test "each side of the room has its own shortfall" {
  expect problems(classic, Room { length: 419, width: 194, height: 187 }) == [
    Problem { reason: :short_room, shortfall: 1 },
    Problem { reason: :narrow_room, shortfall: 2 },
    Problem { reason: :low_ceiling, shortfall: 3 },
  ]
}

test "there has to be space to stand, and not just for the camera" {
  expect problems(classic, Room { ..hall, length: 360 })
    == [Problem { reason: :short_room, shortfall: 60 }]
}

test "a short lens sees past the paper and crowds the sitter, in any room" {
  // The camera is 70 from the sitter, and sees 220 × 24 / 35 = 150.9 of the paper.
  expect problems(Setup { ..classic, lens: Lens(35) }, hall) == [
    Problem { reason: :narrow_backdrop, shortfall: 25 },
    Problem { reason: :too_close, shortfall: 10 },
  ]
}

test "moving the sitter forward uses up both the room and the paper" (setup: Setup, room: Room) {
  (near, far) = (Setup { ..setup, gap: :cm50 }, Setup { ..setup, gap: :cm75 })
  expect spare(far, room, :short_room) == spare(near, room, :short_room) - 25
  expect spare(far, room, :narrow_backdrop) < spare(near, room, :narrow_backdrop)
}
