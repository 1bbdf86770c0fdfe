// What can be offered when the choices don't fit the room. Nothing here takes an offer.
import ./choices { Choices, Part }
import ./fit { fits }
import ./needs { is_owned, really_fits }
import ./plan { Plan }
import ./room { Room }
import ./search { Lists, conflicts, owned_setups, some_setup_fits }
import ./setup { Setup }
import ./swaps { changed_parts, moved_to, upheaval }
import ./ways_out_specs { are_open_alike, fits_either_wall, includes }

// The offers keep whatever is in `kept`. Turning the room comes first, since it costs nothing.
pub fn offers(plan: Plan, kept: Choices) -> List<Plan> {
  claim never panics
  claim every way in result { way.kit == plan.kit }
  claim every way in result { some_setup_fits(way.choices, way.room, plan.kit) }
  claim every way in result { are_open_alike(way.choices, plan.choices) }
  claim if includes(plan.choices, kept) {
    every way in result { includes(way.choices, kept) }
  }

  // She keeps the room that she measured, though its length and width may change places.
  spec other_wall = Room { ..plan.room, length: plan.room.width, width: plan.room.length }
  claim every way in result { way.room == plan.room or way.room == other_wall }

  // She isn't made to leave a room that would do.
  claim if some_setup_fits(kept, plan.room, plan.kit) {
    any way in result { way.room == plan.room }
  }

  claim if some_setup_fits(kept, plan.room.turned(), plan.kit) {
    any way in result { way.room == plan.room or way.room == plan.room.turned() }
  }

  claim if includes(plan.choices, kept) {
    result.is_empty() == not fits_either_wall(kept, plan.room, plan.kit)
  }

  claim if some_setup_fits(plan.choices, plan.room.turned(), plan.kit) {
    result.first() == Plan { ..plan, room: plan.room.turned() }
  }

  var ways = List<Plan>()
  turned = Plan { ..plan, room: plan.room.turned() }
  if conflicts(turned.choices, turned.room, plan.kit).is_empty() { ways.push(turned) }

  ways.append(trades(plan, kept))
  if ways.is_empty() { ways = trades(turned, kept) }
  ways
}

// The ways to stay in the plan's room by giving up some choices.
fn trades(plan: Plan, kept: Choices) -> List<Plan> {
  distinct_compromises(plan.choices, compromises(plan, kept))
    .map(setup => Plan { ..plan, choices: moved_to(plan.choices, setup) })
}

// The setups that fit the room, starting with the nearest to the choices.
fn compromises(plan: Plan, kept: Choices) -> List<Setup> {
  claim every setup in result {
    kept.allow(setup) and is_owned(setup, plan.kit) and really_fits(setup, plan.room)
  }

  claim result.is_empty() == not some_setup_fits(kept, plan.room, plan.kit)

  lists = Lists.of(plan.kit)
  owned_setups(kept, plan.kit)
    .filter(setup => fits(setup, plan.room))
    .map(setup => (upheaval(plan.choices, setup, lists), setup))
    .sorted_by(ranked => ranked.0)
    .map(ranked => ranked.1)
}

// Leaves out a setup if it changes all the parts that an earlier one does.
fn distinct_compromises(choices: Choices, setups: [Setup]) -> List<Setup> {
  claim every setup in result { setups.has(setup) }
  claim result.first() == setups.first()

  var found = List<Setup>(), offered = List<List<Part>>()
  for setup in setups {
    changed = changed_parts(choices, moved_to(choices, setup))
    if offered.any(earlier => earlier.all(part => changed.has(part))) { continue }
    found.push(setup)
    offered.push(changed)
  }

  found
}
