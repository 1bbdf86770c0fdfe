// The larger room to ask for, when the choices don't fit hers. It's never an offer, since she
// hasn't got that room.
import ./choices { Choices }
import ./fit { fits, shortfall, total_shortfall }
import ./needs { really_fits }
import ./offers { offers }
import ./plan { Plan }
import ./room { Room, largest_room }
import ./search { Lists, conflicts, is_hopeless, owned_setups, some_setup_fits }
import ./setup { Setup }
import ./swaps { moved_to, upheaval }
import ./ways_out_specs { are_open_alike, fits_either_wall, includes, just_makes_up }

// The room to ask the client for, with the choices that would fit it.
pub fn advice(plan: Plan, kept: Choices) -> Plan? {
  claim never panics
  claim if result is some(way) { way.kit == plan.kit }
  claim if result is some(way) { some_setup_fits(way.choices, way.room, plan.kit) }
  claim if result is some(way) { are_open_alike(way.choices, plan.choices) }
  claim if result is some(way) { way.room.holds(plan.room) }

  // It isn't worth asking for another room and still compromising, unless nothing else will do.
  spec suits_some_room = some_setup_fits(plan.choices, largest_room, plan.kit)
  spec is_last_resort = some_setup_fits(kept, largest_room, plan.kit)
    and not fits_either_wall(kept, plan.room, plan.kit)
  claim if includes(plan.choices, kept) {
    (result is not none) == (suits_some_room or is_last_resort)
  }

  claim if result is some(way) and includes(plan.choices, kept) {
    includes(way.choices, kept) and (way.choices == plan.choices) == suits_some_room
  }

  // Advice that keeps her choices is for the setup that's drawn, and the reasons that she's given.
  claim if result is some(way) and way.choices == plan.choices {
    really_fits(plan.shown_setup(), way.room)
      and just_makes_up(conflicts(plan.choices, plan.room, plan.kit).problems, plan.room, way.room)
  }

  // In a conflict, there's always a side to name.
  claim if result is some(way) and includes(plan.choices, kept) {
    way.room != plan.room or some_setup_fits(plan.choices, plan.room, plan.kit)
  }

  if not is_hopeless(plan.kit, plan.choices) {
    return Plan { ..plan, room: grown_for(plan.shown_setup(), plan.room) }
  }

  if offers(plan, kept).is_empty() { larger_room_with_swaps(plan, kept) } else { none }
}

// This is for choices that suit no room. It changes them as little as it can for some room to suit
// them, and then the room.
fn larger_room_with_swaps(plan: Plan, kept: Choices) -> Plan? {
  claim (result is not none) == some_setup_fits(kept, largest_room, plan.kit)
  claim if result is some(way) { way.kit == plan.kit }
  claim if result is some(way) { some_setup_fits(way.choices, way.room, plan.kit) }
  claim if result is some(way) { are_open_alike(way.choices, plan.choices) }
  claim if result is some(way) { way.room.holds(plan.room) }
  claim if result is some(way) and includes(plan.choices, kept) { includes(way.choices, kept) }

  lists = Lists.of(plan.kit)
  setup = try owned_setups(kept, plan.kit)
    .filter(other => fits(other, largest_room))
    .min_by(other => (upheaval(plan.choices, other, lists), total_shortfall(other, plan.room)))

  Plan { ..plan, room: grown_for(setup, plan.room), choices: moved_to(plan.choices, setup) }
}

fn grown_for(setup: Setup, room: Room) -> Room {
  claim really_fits(setup, result) == really_fits(setup, largest_room)

  Room {
    length: room.length + shortfall(setup, room, :short_room),
    width: room.width + shortfall(setup, room, :narrow_room),
    height: room.height + shortfall(setup, room, :low_ceiling),
  }
}

// Whatever the room and the choices, there's an offer or advice just when her kit isn't to blame.
pub proof fn never_stuck(plan: Plan, kept: Choices) {
  require includes(plan.choices, kept)
  claim is_hopeless(plan.kit, kept)
    == (offers(plan, kept).is_empty() and advice(plan, kept) is none)
}
