// What a setup needs, as README.md gives it. The claims judge the code by this, so it shares only
// the framings and gaps with the code. The sensor's sides and the clearances are written out again
// on purpose, and the picture's edges are compared by similar triangles, with no rounding.
import ./fit { Reason }
import ./kit { Kit }
import ./room { Room }
import ./setup { Camera, Setup }

// The sensor's sides and the focal length are in tenths of a millimetre.
spec fn sensor_sides(camera: Camera) -> (Int, Int) {
  match camera {
    :full_frame => (360, 240)
    :aps_c => (235, 156)
    :micro_four_thirds => (173, 130)
    :medium_format => (438, 329)
  }
}

spec fn focal_length(setup: Setup) -> Int { setup.lens.focal_length * 10 }

// The sensor is only on its side for a group.
spec fn sensor_across(setup: Setup) -> Int {
  (long, short) = sensor_sides(setup.camera)
  if setup.framing.pose == :group { long } else { short }
}

spec fn sensor_upward(setup: Setup) -> Int {
  (long, short) = sensor_sides(setup.camera)
  if setup.framing.pose == :group { short } else { long }
}

// Whether the picture takes in all of the framing, from this far in front of the sitter.
pub spec fn takes_in_framing(setup: Setup, distance: Int) -> Bool {
  distance * sensor_upward(setup) >= setup.framing.height * focal_length(setup)
}

// The camera is on the nearest whole centimetre that takes in the framing.
pub spec fn camera_to_sitter(setup: Setup) -> Int {
  claim takes_in_framing(setup, result) and not takes_in_framing(setup, result - 1)

  (setup.framing.height * focal_length(setup) - 1) / sensor_upward(setup) + 1
}

// Whether this width of the hanging paper fills the picture from side to side. Here and in
// `covers_top`, the camera is `distance` in front of the sitter.
pub spec fn covers_sides(setup: Setup, distance: Int, width: Int) -> Bool {
  (distance + setup.gap.depth) * sensor_across(setup) <= width * focal_length(setup)
}

// Whether paper that hangs from this height reaches the top of the picture.
pub spec fn covers_top(setup: Setup, distance: Int, height: Int) -> Bool {
  above_lens = height - setup.framing.lens_height
  (distance + setup.gap.depth) * sensor_upward(setup) <= 2 * above_lens * focal_length(setup)
}

// Whether the floor is in the picture, this far in front of the camera.
pub spec fn sees_floor(setup: Setup, distance: Int) -> Bool {
  distance * sensor_upward(setup) > 2 * setup.framing.lens_height * focal_length(setup)
}

// Whether a reason wouldn't count against the setup, with the camera `distance` in front of the
// sitter, given `extra` more centimetres of what it's about. These are the rows of the table in
// README.md.
pub spec fn has_enough_from(
  setup: Setup,
  distance: Int,
  room: Room,
  reason: Reason,
  extra: Int,
) -> Bool {
  match reason {
    :short_room => room.length + extra >= 30 + setup.gap.depth + distance + 70
    :narrow_room => room.width + extra >= 30 + setup.backdrop.width + 30
    :low_ceiling =>
      room.height + extra >= 190 and covers_top(setup, distance, room.height + extra - 10 - 5)
    :narrow_backdrop => covers_sides(setup, distance, setup.backdrop.width + extra - 5 - 5)
    :too_close => distance + extra >= 80
  }
}

pub spec fn fits_from(setup: Setup, distance: Int, room: Room) -> Bool {
  has_enough_from(setup, distance, room, :short_room, 0)
    and has_enough_from(setup, distance, room, :narrow_room, 0)
    and has_enough_from(setup, distance, room, :low_ceiling, 0)
    and has_enough_from(setup, distance, room, :narrow_backdrop, 0)
    and has_enough_from(setup, distance, room, :too_close, 0)
}

// A setup is judged with the camera as near as its framing allows.
pub spec fn has_enough(setup: Setup, room: Room, reason: Reason, extra: Int) -> Bool {
  has_enough_from(setup, camera_to_sitter(setup), room, reason, extra)
}

pub spec fn really_fits(setup: Setup, room: Room) -> Bool {
  fits_from(setup, camera_to_sitter(setup), room)
}

// Whether one of her lenses ends at this focal length, or has it as a usual stop between its ends.
pub spec fn has_focal_length(kit: Kit, mm: Int) -> Bool {
  is_stop = mm is 24 | 35 | 50 | 70 | 85 | 105 | 135 | 200
  any lens in kit.lenses {
    lens.shortest <= mm <= lens.longest and (is_stop or mm == lens.shortest or mm == lens.longest)
  }
}

// Whether she has everything that the setup needs.
pub spec fn is_owned(setup: Setup, kit: Kit) -> Bool {
  setup.camera == kit.camera
    and has_focal_length(kit, setup.lens.focal_length)
    and kit.rolls.has(setup.backdrop)
}
