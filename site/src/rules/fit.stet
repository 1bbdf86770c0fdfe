// Whether a setup fits a room, and by how much it misses.
import ./layout {
  Layout, closest_distance, is_layout_of, paper_margin, stand_reach, standing_height,
}
import ./needs { fits_from, has_enough, has_enough_from, really_fits }
import ./room { Room }
import ./setup { Setup }

pub type Reason = short_room | narrow_room | low_ceiling | narrow_backdrop | too_close

pub data Problem { key reason: Reason, shortfall: Int }

// The centimetres that are left over, which are negative if there are too few.
fn spare(setup: Setup, room: Room, reason: Reason) -> Int {
  claim has_enough(setup, room, reason, -result)
  claim not has_enough(setup, room, reason, -result - 1)

  spare_with(Layout.of(setup), setup, room, reason)
}

// The same, with the camera wherever this layout puts it.
pub fn spare_with(layout: Layout, setup: Setup, room: Room, reason: Reason) -> Int {
  spec distance = layout.camera - layout.sitter
  claim if is_layout_of(layout, setup) {
    has_enough_from(setup, distance, room, reason, -result)
      and not has_enough_from(setup, distance, room, reason, -result - 1)
  }

  match reason {
    :short_room => room.length - layout.standing_limit
    :narrow_room => room.width - (setup.backdrop.width + 2 * stand_reach)
    :low_ceiling => room.height - max(standing_height, layout.ceiling_for_paper())
    :narrow_backdrop => setup.backdrop.width - (layout.view_width + 2 * paper_margin)
    :too_close => layout.shooting_distance() - closest_distance
  }
}

pub fn shortfall(setup: Setup, room: Room, reason: Reason) -> Int {
  // That much more would do, and a centimetre less wouldn't.
  claim result >= 0 and has_enough(setup, room, reason, result)
  claim result == 0 or not has_enough(setup, room, reason, result - 1)
  claim (result == 0) == has_enough(setup, room, reason, 0)

  max(0, -spare(setup, room, reason))
}

pub fn total_shortfall(setup: Setup, room: Room) -> Int {
  claim result >= 0
  claim (result == 0) == really_fits(setup, room)
  claim result == Reason.all.sum(reason => shortfall(setup, room, reason))

  // A search spends its time here, so the layout is only worked out once.
  layout = Layout.of(setup)
  var total = 0
  for reason in Reason.all {
    left = spare_with(layout, setup, room, reason)
    if left < 0 { total -= left }
  }

  total
}

pub fn fits(setup: Setup, room: Room) -> Bool {
  claim result == really_fits(setup, room)

  // The stands have their space on both sides, though the sheet's centre line is rounded.
  spec nearest_wall = min(room.centre_line(), room.width - room.centre_line())
  claim if result { setup.backdrop.width / 2 + 30 <= nearest_wall }

  total_shortfall(setup, room) == 0
}

// Whether it still fits with the camera wherever this layout puts it.
pub fn fits_with(layout: Layout, setup: Setup, room: Room) -> Bool {
  claim if is_layout_of(layout, setup) {
    result == fits_from(setup, layout.camera - layout.sitter, room)
  }

  Reason.all.all(reason => spare_with(layout, setup, room, reason) >= 0)
}

// Each reason that counts against the setup is listed with its shortfall, and no other is.
pub spec fn are_problems_of(listed: [Problem], setup: Setup, room: Room) -> Bool {
  are_real = every problem in listed {
    problem.shortfall > 0 and problem.shortfall == shortfall(setup, room, problem.reason)
  }

  are_all = every reason: Reason {
    has_enough(setup, room, reason, 0)
      or listed.has(Problem { reason, shortfall: shortfall(setup, room, reason) })
  }

  are_real and are_all
}

pub fn problems(setup: Setup, room: Room) -> List<Problem> {
  claim result.is_empty() == really_fits(setup, room)
  claim are_problems_of(result, setup, room)

  Reason.all
    .map(reason => Problem { reason, shortfall: shortfall(setup, room, reason) })
    .filter(problem => problem.shortfall > 0)
}

// The room's shortfalls are exact: a larger room is enough just when it makes up each of them, and
// the setup has no trouble of its own.
pub proof fn shortfalls_are_exact(setup: Setup, room: Room, larger: Room) {
  require larger.holds(room)
  claim really_fits(setup, larger)
    == (larger.length >= room.length + shortfall(setup, room, :short_room)
      and larger.width >= room.width + shortfall(setup, room, :narrow_room)
      and larger.height >= room.height + shortfall(setup, room, :low_ceiling)
      and shortfall(setup, room, :narrow_backdrop) == 0
      and shortfall(setup, room, :too_close) == 0)
}

// The harm to avoid is arriving with a sheet that can't be followed. This uses none of the
// clearances, so it would notice one that had been made too small.
pub proof fn a_fit_can_be_taped(setup: Setup, room: Room) {
  require fits(setup, room)

  spec layout = Layout.of(setup)
  claim 0 < layout.backdrop and layout.camera + 50 < room.length
  claim layout.view_width < setup.backdrop.width < room.width
  claim setup.framing.lens_height < layout.crossbar_height < room.height
}
