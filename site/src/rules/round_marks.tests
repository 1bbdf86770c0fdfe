import ./setup { Backdrop, Lens }

const office = Room { length: 520, width: 340, height: 260 }

// As near as it can be, the camera is at 391.
const shoulders = Setup {
  camera: :aps_c,
  framing: :shoulders,
  lens: Lens(85),
  backdrop: Backdrop(180),
  gap: :cm100,
}

// As near as it can be, the camera is at 377, the paper's edge at 163 and the crossbar at 253.
const full_length = Setup {
  camera: :medium_format,
  framing: :full,
  lens: Lens(50),
  backdrop: Backdrop(272),
  gap: :cm100,
}

test "the camera moves back to a multiple of 5 cm, and the rest follows it" {
  // From 365 it sees 365 × 15.6 / 85 = 66.99 across, and 365 × 11.75 / 85 = 50.5 above the lens.
  expect sheet_layout(shoulders, office, each(Status.draft, :ready)) == Layout {
    backdrop: 30,
    paper_edge: none,
    sitter: 130,
    camera: 395,
    standing_limit: 465,
    view_width: 67,
    crossbar_height: 161,
  }
}

test "a camera that's on a multiple stays" {
  setup = Setup { ..shoulders, camera: :full_frame }
  expect sheet_layout(setup, office, :ready) == Layout.of(setup)
}

test "a sheet in conflict isn't rounded, even where there's space" {
  setup = each(shoulders, full_length)
  expect sheet_layout(setup, room.largest_room, :conflict) == Layout.of(setup)
}

test "the paper's edge is worked out from the new mark, and only then rounded" {
  // The floor comes into view 219 in front of the camera. Rounding 163 would only give 165.
  layout = sheet_layout(full_length, room.largest_room, :ready)
  expect (layout.camera, layout.paper_edge) == (380, 170)
}

test "moving back can bring the floor into the picture" {
  // It comes into view 120 × 35 / 21.9 = 191.8 in front of the camera, which goes from 221 to 225.
  setup = Setup { ..full_length, framing: :three_quarter, lens: Lens(35), gap: :cm75 }
  expect Layout.of(setup).paper_edge is none
  expect sheet_layout(setup, office, :ready).paper_edge == 40
}

test "the camera stays if moving would leave her too little space to stand" {
  (length, camera) = each((461, 391), (464, 391), (465, 395))
  layout = sheet_layout(shoulders, Room { ..office, length }, :ready)
  expect (layout.camera, layout.standing_limit) == (camera, camera + 70)
}

test "the camera stays if the crossbar couldn't go higher, but the paper's edge is still round" {
  (height, wanted) = each((263, (377, 253, 165)), (264, (377, 253, 165)), (265, (380, 255, 170)))
  layout = sheet_layout(full_length, Room { ..office, height }, :ready)
  expect (layout.camera, layout.crossbar_height, layout.paper_edge else 0) == wanted
}

test "the camera stays if the picture would come too near the paper's sides" {
  // It sees 242 × 13 / 35 = 89.9 across from 272, and 91 from 275.
  (width, camera) = each((100, 272), (101, 275))
  setup = Setup {
    camera: :micro_four_thirds,
    framing: :headshot,
    lens: Lens(35),
    backdrop: Backdrop(width),
    gap: :cm150,
  }

  expect sheet_layout(setup, office, :ready).camera == camera
}
