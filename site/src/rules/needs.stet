// What a setup needs, as README.md gives it. The claims judge the code by this, so it shares only
// the kit's lists with the code. The sensor's sides and the clearances are written out again on
// purpose, and the picture's edges are compared by similar triangles, with no rounding.
import ./fit { Reason }
import ./kit { Setup }
import ./room { Room }

// The sensor is 24 by 36 mm, and is only on its side for a group.
spec fn sensor_across(setup: Setup) -> Int {
  if setup.framing.pose == :group { 36 } else { 24 }
}

spec fn sensor_upward(setup: Setup) -> Int {
  if setup.framing.pose == :group { 24 } else { 36 }
}

// Whether the picture takes in all of the framing, from this far in front of the sitter.
pub spec fn takes_in_framing(setup: Setup, distance: Int) -> Bool {
  distance * sensor_upward(setup) >= setup.framing.height * setup.lens.focal_length
}

// The camera is on the nearest whole centimetre that takes in the framing.
pub spec fn camera_to_sitter(setup: Setup) -> Int {
  claim takes_in_framing(setup, result) and not takes_in_framing(setup, result - 1)

  (setup.framing.height * setup.lens.focal_length - 1) / sensor_upward(setup) + 1
}

spec fn camera_to_paper(setup: Setup) -> Int { camera_to_sitter(setup) + setup.gap.depth }

// Whether this width of the hanging paper fills the picture from side to side.
pub spec fn covers_sides(setup: Setup, width: Int) -> Bool {
  camera_to_paper(setup) * sensor_across(setup) <= width * setup.lens.focal_length
}

// Whether paper that hangs from this height reaches the top of the picture.
pub spec fn covers_top(setup: Setup, height: Int) -> Bool {
  above_lens = height - setup.framing.lens_height
  camera_to_paper(setup) * sensor_upward(setup) <= 2 * above_lens * setup.lens.focal_length
}

// Whether the floor is in the picture, this far in front of the camera.
pub spec fn sees_floor(setup: Setup, distance: Int) -> Bool {
  distance * sensor_upward(setup) > 2 * setup.framing.lens_height * setup.lens.focal_length
}

// Whether a reason wouldn't count against the setup, given `extra` more centimetres of what it's
// about. These are the rows of the table in README.md.
pub spec fn has_enough(setup: Setup, room: Room, reason: Reason, extra: Int) -> Bool {
  match reason {
    :short_room => room.length + extra >= 30 + camera_to_paper(setup) + 70
    :narrow_room => room.width + extra >= 30 + setup.backdrop.width + 30
    :low_ceiling => room.height + extra >= 190 and covers_top(setup, room.height + extra - 10 - 5)
    :narrow_backdrop => covers_sides(setup, setup.backdrop.width + extra - 5 - 5)
    :too_close => camera_to_sitter(setup) + extra >= 80
  }
}

pub spec fn really_fits(setup: Setup, room: Room) -> Bool {
  has_enough(setup, room, :short_room, 0)
    and has_enough(setup, room, :narrow_room, 0)
    and has_enough(setup, room, :low_ceiling, 0)
    and has_enough(setup, room, :narrow_backdrop, 0)
    and has_enough(setup, room, :too_close, 0)
}
