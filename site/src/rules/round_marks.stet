// Puts the marks on round numbers. This comes after the search, so it never takes an option away.
import ./fit { Reason, spare_with }
import ./kit { Setup }
import ./layout { Layout }
import ./plan { Status }
import ./room { Room }

const mark_step = 5

// The layout for a sheet with this stamp, and for the drawings above it.
pub fn sheet_layout(setup: Setup, room: Room, status: Status) -> Layout {
  nearest = Layout.of(setup)
  if status == :conflict { return nearest }

  // A round number isn't worth a clearance, so the camera only moves back if there's space for it.
  moved = Layout.shot_from(setup, rounded_out(nearest.camera) - nearest.sitter)
  still_fits = Reason.all.all(reason => spare_with(moved, setup, room, reason) >= 0)
  marks = if still_fits { moved } else { nearest }
  Layout { ..marks, paper_edge: marks.paper_edge.map(rounded_out) }
}

fn rounded_out(from_wall: Int) -> Int { from_wall.ceil_div(mark_step) * mark_step }
