import ./setup { Backdrop, Camera, Lens }

test "head and shoulders at 85 mm" {
  // The camera is 72 × 85 / 36 = 170 from the sitter, and so 320 from the paper. There it sees
  // 320 × 24 / 85 = 90.4 across, and 320 × 18 / 85 = 67.8 above the lens.
  layout = Layout.of(Setup {
    camera: :full_frame,
    framing: :shoulders,
    lens: Lens(85),
    backdrop: Backdrop(136),
    gap: :cm150,
  })

  expect layout == Layout {
    backdrop: 30,
    paper_edge: none,
    sitter: 180,
    camera: 350,
    standing_limit: 420,
    view_width: 91,
    crossbar_height: 178,
  }
}

test "a full-length picture has paper under the sitter's feet" {
  // The picture's bottom edge meets the floor 96 × 50 / 18 = 266.7 in front of the camera.
  layout = Layout.of(Setup {
    camera: :full_frame,
    framing: :full,
    lens: Lens(50),
    backdrop: Backdrop(272),
    gap: :cm100,
  })

  expect layout == Layout {
    backdrop: 30,
    paper_edge: 169,
    sitter: 130,
    camera: 430,
    standing_limit: 500,
    view_width: 192,
    crossbar_height: 245,
  }
}

test "the camera is turned on its side for a team" {
  layout = Layout.of(Setup {
    camera: :full_frame,
    framing: :team,
    lens: Lens(50),
    backdrop: Backdrop(272),
    gap: :cm50,
  })

  expect (layout.shooting_distance(), layout.view_width, layout.crossbar_height) == (300, 252, 209)
}

test "a distance between two centimetres is rounded away from the sitter" {
  // 45 × 85 / 36 = 106.25
  layout = Layout.of(Setup {
    camera: :full_frame,
    framing: :headshot,
    lens: Lens(85),
    backdrop: Backdrop(100),
    gap: :cm50,
  })

  expect layout.shooting_distance() == 107
}

test "every distance follows the sensor" {
  // On APS-C the camera is 72 × 85 / 23.5 = 260.4 from the sitter, and sees 361 × 15.6 / 85 = 66.3.
  (camera, wanted) = each(
    (Camera.full_frame, (300, 370, 168, 77)),
    (Camera.aps_c, (391, 461, 160, 67)),
    (Camera.micro_four_thirds, (484, 554, 157, 70)),
    (Camera.medium_format, (270, 340, 172, 93)),
  )
  layout = Layout.of(Setup {
    camera,
    framing: :shoulders,
    lens: Lens(85),
    backdrop: Backdrop(180),
    gap: :cm100,
  })

  expect (layout.camera, layout.standing_limit, layout.crossbar_height, layout.view_width) == wanted
}
