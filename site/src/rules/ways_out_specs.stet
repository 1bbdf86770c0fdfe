// The terms in which the claims about offers and advice are written. No code uses them.
import ./choices { Choices, Part }
import ./fit { Problem }
import ./kit { Kit }
import ./room { Room }
import ./search { some_setup_fits }

pub spec fn includes(choices: Choices, kept: Choices) -> Bool {
  every part: Part {
    kept.get(part) is none or choices.get(part) == kept.get(part)
  }
}

pub spec fn are_open_alike(a: Choices, b: Choices) -> Bool {
  every part: Part { (a.get(part) is none) == (b.get(part) is none) }
}

pub spec fn fits_either_wall(choices: Choices, room: Room, kit: Kit) -> Bool {
  some_setup_fits(choices, room, kit) or some_setup_fits(choices, room.turned(), kit)
}

// Whether each side that the problems name is larger by its shortfall, and no other side is.
pub spec fn just_makes_up(problems: [Problem], room: Room, larger: Room) -> Bool {
  are_made_up = every problem in problems {
    match problem.reason {
      :short_room => larger.length == room.length + problem.shortfall
      :narrow_room => larger.width == room.width + problem.shortfall
      :low_ceiling => larger.height == room.height + problem.shortfall
      :narrow_backdrop | :too_close => false
    }
  }

  are_made_up
    and (larger.length == room.length or any problem in problems { problem.reason == :short_room })
    and (larger.width == room.width or any problem in problems { problem.reason == :narrow_room })
    and (larger.height == room.height or any problem in problems { problem.reason == :low_ceiling })
}
