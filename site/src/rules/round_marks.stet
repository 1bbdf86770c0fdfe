// Puts the marks on round numbers. This comes after the search, so it never takes an option away.
import ./fit { Reason, fits_with, spare_with }
import ./layout { Layout, is_layout_of }
import ./marks { tape_marks }
import ./needs {
  camera_to_sitter, covers_sides, covers_top, fits_from, sees_floor, takes_in_framing,
}
import ./plan { Plan, Status }
import ./room { Room }
import ./setup { Setup }

const mark_step = 5

// The layout for a sheet with this stamp, and for the drawings above it.
pub fn sheet_layout(setup: Setup, room: Room, status: Status) -> Layout {
  claim never panics
  claim if status == :conflict { result == Layout.of(setup) }

  // The camera is on the next multiple of 5 cm just when the setup fits from there.
  spec least = camera_to_sitter(setup)
  spec round = next_multiple(30 + setup.gap.depth + least) - (30 + setup.gap.depth)
  spec distance = result.camera - result.sitter
  claim if status != :conflict {
    distance == if fits_from(setup, round, room) { round } else { least }
  }

  // All else is worked out from the camera's mark, and then the paper's edge goes out.
  spec unrounded = Layout.shot_from(setup, result.shooting_distance())
  claim result == Layout { ..unrounded, paper_edge: result.paper_edge }
  claim (result.paper_edge is none) == (unrounded.paper_edge is none)
  claim if status != :conflict and result.paper_edge is some(edge) {
    unrounded.paper_edge is some(needed) and edge == next_multiple(needed)
  }

  // So the clearances that `spare_with` gives for the sheet are right to the centimetre.
  claim is_layout_of(result, setup)

  nearest = Layout.of(setup)
  if status == :conflict { return nearest }

  // A round number isn't worth a clearance, so the camera only moves back if there's space for it.
  moved = Layout.shot_from(setup, rounded_out(nearest.camera) - nearest.sitter)
  layout = if fits_with(moved, setup, room) { moved } else { nearest }
  Layout { ..layout, paper_edge: layout.paper_edge.map(rounded_out) }
}

fn rounded_out(from_wall: Int) -> Int { from_wall.ceil_div(mark_step) * mark_step }

spec fn next_multiple(from_wall: Int) -> Int {
  require from_wall > 0
  claim result % 5 == 0 and from_wall <= result < from_wall + 5

  from_wall + (5 - from_wall % 5) % 5
}

// The harm to avoid is a round number that costs her the picture, or a sheet that can't be
// followed.
pub proof fn rounding_does_no_harm(plan: Plan) {
  require plan.status() != :conflict

  spec setup = plan.shown_setup()
  spec layout = sheet_layout(setup, plan.room, plan.status())
  spec distance = layout.camera - layout.sitter
  claim takes_in_framing(setup, distance) and not takes_in_framing(setup, distance - 5)
  claim layout.backdrop == 30 and layout.sitter == 30 + setup.gap.depth

  // She keeps every clearance, and the sheet never shows a shortfall.
  claim fits_from(setup, distance, plan.room)
  claim every reason: Reason { spare_with(layout, setup, plan.room, reason) >= 0 }
  claim layout.camera + 70 == layout.standing_limit <= plan.room.length

  // The paper fills the picture, and can be hung. It covers the floor, and stops short of her.
  claim covers_sides(setup, distance, setup.backdrop.width - 10)
  claim covers_top(setup, distance, layout.crossbar_height - 5)
  claim layout.crossbar_height + 10 <= plan.room.height
  claim not sees_floor(setup, layout.camera - (layout.paper_edge else layout.backdrop))
  claim if layout.paper_edge is some(edge) { layout.backdrop < edge < layout.camera }

  // Every mark is in the room. Only her space to stand may end at the back wall.
  claim every mark in tape_marks(layout) {
    0 < mark.at < plan.room.length
      or (mark.at == plan.room.length and mark.place == :standing_limit)
  }

  // Only the camera and Keep clear can be off a round number, and only if the next wouldn't fit.
  spec is_tight = not fits_from(setup, next_multiple(layout.camera) - layout.sitter, plan.room)
  claim every mark in tape_marks(layout) {
    mark.at % 5 == 0 or (is_tight and mark.place is :camera | :standing_limit)
  }
}
