// Where a setup puts everything. The lens is treated as a pinhole, so what it takes in grows in
// proportion to the distance. The fit, the drawings and the sheet all read a Layout.
import ./needs { camera_to_sitter, covers_sides, covers_top, sees_floor }
import ./setup { Setup }

// The stands' feet hold the paper this far from the wall, and reach this far past each edge.
pub const stand_reach = 30

// The photographer needs a square of floor this size behind the camera.
pub const standing_space = 70

// She needs a ceiling this high to stand up under, however low the paper hangs.
pub const standing_height = 190

// The paper goes on this far past each edge of the picture, to allow for a camera that's off line.
pub const paper_margin = 5

// The crossbar needs this much space above it.
pub const headroom = 10

// A camera that's nearer than this crowds the sitter.
pub const closest_distance = 80

// The first five are measured from the backdrop wall.
pub data Layout {
  backdrop: Int,
  // If the floor is in the picture, the paper is pulled forward over it as far as this.
  paper_edge: Int?,
  sitter: Int,
  camera: Int,
  standing_limit: Int,
  // How much of the backdrop's width is in the picture.
  view_width: Int,
  crossbar_height: Int,
}

// The camera is as near as the framing allows. Whether a setup fits goes by this layout.
pub fn Layout.of(setup: Setup) -> Layout {
  claim result.camera - result.sitter == camera_to_sitter(setup)
  claim result == Layout.shot_from(setup, result.shooting_distance())

  distance = (setup.framing.height * setup.focal_tenths()).ceil_div(setup.sensor_height())
  Layout.shot_from(setup, distance)
}

// The camera is `distance` in front of the sitter.
pub fn Layout.shot_from(setup: Setup, distance: Int) -> Layout {
  require distance > 0

  // The marks come in order, with the gap that was asked for and with space to stand.
  claim 0 < result.backdrop < result.sitter < result.camera < result.standing_limit
  claim result.backdrop == 30
  claim result.sitter - result.backdrop == setup.gap.depth
  claim result.camera - result.sitter == distance
  claim result.standing_limit - result.camera == 70

  // The view is as wide as the picture, and the crossbar is 5 cm above its top. Both round up.
  claim covers_sides(setup, distance, result.view_width)
  claim not covers_sides(setup, distance, result.view_width - 1)
  claim covers_top(setup, distance, result.crossbar_height - 5)
  claim not covers_top(setup, distance, result.crossbar_height - 6)

  // The paper is only pulled out if the floor would show, and then to 5 cm past where it does.
  claim (result.paper_edge is not none) == sees_floor(setup, result.camera - result.backdrop)
  claim if result.paper_edge is some(edge) { result.backdrop < edge < result.camera }
  claim if result.paper_edge is some(edge) {
    sees_floor(setup, result.camera - edge + 6) and not sees_floor(setup, result.camera - edge + 5)
  }

  // No bare floor is in the picture.
  claim not sees_floor(setup, result.camera - (result.paper_edge else result.backdrop))

  (framing, focal_length) = (setup.framing, setup.focal_tenths())
  sitter = stand_reach + setup.gap.depth
  camera = sitter + distance
  throw = camera - stand_reach
  view_top = framing.lens_height + (throw * setup.sensor_height()).ceil_div(2 * focal_length)
  floor_seen_to = camera - 2 * framing.lens_height * focal_length / setup.sensor_height()

  Layout {
    backdrop: stand_reach,
    paper_edge: if floor_seen_to > stand_reach { floor_seen_to + paper_margin } else { none },
    sitter,
    camera,
    standing_limit: camera + standing_space,
    view_width: (throw * setup.sensor_width()).ceil_div(focal_length),
    crossbar_height: view_top + paper_margin,
  }
}

// Whether all that the clearances go by is right for this setup, wherever the camera is.
pub spec fn is_layout_of(layout: Layout, setup: Setup) -> Bool {
  distance = layout.camera - layout.sitter
  layout.sitter == 30 + setup.gap.depth
    and layout.standing_limit == layout.camera + 70
    and covers_sides(setup, distance, layout.view_width)
    and not covers_sides(setup, distance, layout.view_width - 1)
    and covers_top(setup, distance, layout.crossbar_height - 5)
    and not covers_top(setup, distance, layout.crossbar_height - 6)
}

pub fn Layout.shooting_distance(self) -> Int { @camera - @sitter }

pub fn Layout.ceiling_for_paper(self) -> Int { @crossbar_height + headroom }
