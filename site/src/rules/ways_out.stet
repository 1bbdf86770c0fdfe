// What can be offered when the choices don't fit the room. Nothing here takes an offer.
import ./choices { Choices, Option, Part }
import ./fit { Problem, fits, shortfall, total_shortfall }
import ./kit { Kit, sample_kit }
import ./needs { is_owned, really_fits }
import ./plan { Plan }
import ./room { Room, largest_room }
import ./search { Lists, conflicts, owned_setups, some_setup_fits }
import ./setup { Backdrop, Lens, Setup }

pub data Swap { key part: Part, from: Option, to: Option }

// Each choice that differs, so that an offer can say all that it would change.
pub fn swaps(before: Choices, after: Choices) -> List<Swap> {
  claim every part: Part {
    if before.get(part) is some(from) and after.get(part) is some(to) {
      result.has(Swap { part, from, to }) == (from != to)
    }
  }

  claim every swap in result {
    before.get(swap.part) == swap.from and after.get(swap.part) == swap.to
  }

  Part.all
    .filter(part => before.get(part) != after.get(part))
    .filter_map(part => Swap { part, from: try before.get(part), to: try after.get(part) })
}

// The offers keep whatever is in `kept`. Turning the room comes first, since it costs nothing.
pub fn ways_out(plan: Plan, kept: Choices) -> List<Plan> {
  claim never panics
  claim every way in result { way.kit == plan.kit }
  claim every way in result { some_setup_fits(way.choices, way.room, plan.kit) }
  claim every way in result { are_open_alike(way.choices, plan.choices) }
  claim if includes(plan.choices, kept) {
    every way in result { includes(way.choices, kept) }
  }

  // She keeps the room that she measured, though its length and width may change places.
  spec other_wall = Room { ..plan.room, length: plan.room.width, width: plan.room.length }
  claim every way in result { way.room == plan.room or way.room == other_wall }

  // She isn't made to leave a room that would do.
  claim if some_setup_fits(kept, plan.room, plan.kit) {
    any way in result { way.room == plan.room }
  }

  claim if some_setup_fits(kept, plan.room.turned(), plan.kit) {
    any way in result { way.room == plan.room or way.room == plan.room.turned() }
  }

  claim if includes(plan.choices, kept) {
    result.is_empty() == not fits_either_wall(kept, plan.room, plan.kit)
  }

  claim if some_setup_fits(plan.choices, plan.room.turned(), plan.kit) {
    result.first() == Plan { ..plan, room: plan.room.turned() }
  }

  var ways = List<Plan>()
  turned = Plan { ..plan, room: plan.room.turned() }
  if conflicts(turned.choices, turned.room, plan.kit).is_empty() { ways.push(turned) }

  ways.append(trades(plan, kept))
  if ways.is_empty() { ways = trades(turned, kept) }
  ways
}

// The room to ask the client for, with the choices that would fit it.
pub fn advice(plan: Plan, kept: Choices) -> Plan? {
  claim never panics
  claim if result is some(way) { way.kit == plan.kit }
  claim if result is some(way) { some_setup_fits(way.choices, way.room, plan.kit) }
  claim if result is some(way) { are_open_alike(way.choices, plan.choices) }
  claim if result is some(way) { way.room.holds(plan.room) }

  // It isn't worth asking for another room and still compromising, unless nothing else will do.
  spec suits_some_room = some_setup_fits(plan.choices, largest_room, plan.kit)
  spec is_last_resort = some_setup_fits(kept, largest_room, plan.kit)
    and not fits_either_wall(kept, plan.room, plan.kit)
  claim if includes(plan.choices, kept) {
    (result is not none) == (suits_some_room or is_last_resort)
  }

  claim if result is some(way) and includes(plan.choices, kept) {
    includes(way.choices, kept) and (way.choices == plan.choices) == suits_some_room
  }

  // Advice that keeps her choices is for the setup that's drawn, and the reasons that she's given.
  claim if result is some(way) and way.choices == plan.choices {
    really_fits(plan.shown_setup(), way.room)
      and just_makes_up(conflicts(plan.choices, plan.room, plan.kit).problems, plan.room, way.room)
  }

  // In a conflict, there's always a side to name.
  claim if result is some(way) and includes(plan.choices, kept) {
    way.room != plan.room or some_setup_fits(plan.choices, plan.room, plan.kit)
  }

  if not is_hopeless(plan.kit, plan.choices) {
    return Plan { ..plan, room: grown_for(plan.shown_setup(), plan.room) }
  }

  if ways_out(plan, kept).is_empty() { larger_room(plan, kept) } else { none }
}

// Whether nothing in the kit that keeps these choices would fit any room.
pub fn is_hopeless(kit: Kit, kept: Choices) -> Bool {
  claim never panics
  claim result == not some_setup_fits(kept, largest_room, kit)
  claim every room: Room { not (result and some_setup_fits(kept, room, kit)) }

  not owned_setups(kept, kit).any(setup => fits(setup, largest_room))
}

// Whatever the room and the choices, there's an offer or advice just when her kit isn't to blame.
pub proof fn never_stuck(plan: Plan, kept: Choices) {
  require includes(plan.choices, kept)
  claim is_hopeless(plan.kit, kept)
    == (ways_out(plan, kept).is_empty() and advice(plan, kept) is none)
}

// The sample kit never is, even if one of its options has to be kept.
pub proof fn the_sample_always_does(option: Option) {
  require option.is_in(sample_kit)

  spec kept = Choices {}.choosing(option)
  claim not is_hopeless(sample_kit, Choices {}) and not is_hopeless(sample_kit, kept)

  // This still fits with any one part replaced.
  spec roomy = Setup {
    camera: :full_frame,
    framing: :half,
    lens: Lens(200),
    backdrop: Backdrop(356),
    gap: :cm50,
  }

  prove really_fits(kept.filled_from(roomy), largest_room)
}

spec fn fits_either_wall(choices: Choices, room: Room, kit: Kit) -> Bool {
  some_setup_fits(choices, room, kit) or some_setup_fits(choices, room.turned(), kit)
}

// Whether each side that the problems name is larger by its shortfall, and no other side is.
spec fn just_makes_up(problems: [Problem], room: Room, larger: Room) -> Bool {
  are_made_up = every problem in problems {
    match problem.reason {
      :short_room => larger.length == room.length + problem.shortfall
      :narrow_room => larger.width == room.width + problem.shortfall
      :low_ceiling => larger.height == room.height + problem.shortfall
      :narrow_backdrop | :too_close => false
    }
  }

  are_made_up
    and (larger.length == room.length or any problem in problems { problem.reason == :short_room })
    and (larger.width == room.width or any problem in problems { problem.reason == :narrow_room })
    and (larger.height == room.height or any problem in problems { problem.reason == :low_ceiling })
}

spec fn includes(choices: Choices, kept: Choices) -> Bool {
  every part: Part {
    kept.get(part) is none or choices.get(part) == kept.get(part)
  }
}

spec fn are_open_alike(a: Choices, b: Choices) -> Bool {
  every part: Part { (a.get(part) is none) == (b.get(part) is none) }
}

// The parts that have been chosen take the setup's options, and the open ones stay open.
fn moved_to(choices: Choices, setup: Setup) -> Choices {
  claim result.allow(setup)
  claim are_open_alike(result, choices)

  Choices {
    framing: choices.framing.map(_ => setup.framing),
    lens: choices.lens.map(_ => setup.lens),
    backdrop: choices.backdrop.map(_ => setup.backdrop),
    gap: choices.gap.map(_ => setup.gap),
  }
}

// How many choices a setup would change, and then how far.
fn upheaval(choices: Choices, setup: Setup, lists: Lists) -> (Int, Int) {
  (changed_parts(choices, setup).size, lists.steps(choices.filled_from(setup), setup))
}

fn changed_parts(choices: Choices, setup: Setup) -> List<Part> {
  hers = choices.filled_from(setup)
  Part.all.filter(part => match part {
    :framing => hers.framing != setup.framing
    :lens => hers.lens != setup.lens
    :backdrop => hers.backdrop != setup.backdrop
    :gap => hers.gap != setup.gap
  })
}

// The ways to stay in the plan's room by giving up some choices.
fn trades(plan: Plan, kept: Choices) -> List<Plan> {
  distinct_compromises(plan.choices, compromises(plan, kept))
    .map(setup => Plan { ..plan, choices: moved_to(plan.choices, setup) })
}

// The setups that fit the room, starting with the nearest to the choices.
fn compromises(plan: Plan, kept: Choices) -> List<Setup> {
  claim every setup in result {
    kept.allow(setup) and is_owned(setup, plan.kit) and really_fits(setup, plan.room)
  }

  claim result.is_empty() == not some_setup_fits(kept, plan.room, plan.kit)

  lists = Lists.of(plan.kit)
  owned_setups(kept, plan.kit)
    .filter(setup => fits(setup, plan.room))
    .map(setup => (upheaval(plan.choices, setup, lists), setup))
    .sorted_by(ranked => ranked.0)
    .map(ranked => ranked.1)
}

// Leaves out a setup if it changes all the parts that an earlier one does.
fn distinct_compromises(choices: Choices, setups: [Setup]) -> List<Setup> {
  claim every setup in result { setups.has(setup) }
  claim result.first() == setups.first()

  var found = List<Setup>()
  for setup in setups {
    changed = changed_parts(choices, setup)
    is_covered =
      found.any(earlier => changed_parts(choices, earlier).all(part => changed.has(part)))
    if not is_covered { found.push(setup) }
  }

  found
}

// Changes her choices as little as it can for some room to suit them, and then the room.
fn larger_room(plan: Plan, kept: Choices) -> Plan? {
  claim (result is not none) == some_setup_fits(kept, largest_room, plan.kit)
  claim if result is some(way) { way.kit == plan.kit }
  claim if result is some(way) { some_setup_fits(way.choices, way.room, plan.kit) }
  claim if result is some(way) { are_open_alike(way.choices, plan.choices) }
  claim if result is some(way) { way.room.holds(plan.room) }
  claim if result is some(way) and includes(plan.choices, kept) { includes(way.choices, kept) }

  lists = Lists.of(plan.kit)
  setup = try owned_setups(kept, plan.kit)
    .filter(other => fits(other, largest_room))
    .min_by(other => (upheaval(plan.choices, other, lists), total_shortfall(other, plan.room)))

  Plan { ..plan, room: grown_for(setup, plan.room), choices: moved_to(plan.choices, setup) }
}

fn grown_for(setup: Setup, room: Room) -> Room {
  claim really_fits(setup, result) == really_fits(setup, largest_room)

  Room {
    length: room.length + shortfall(setup, room, :short_room),
    width: room.width + shortfall(setup, room, :narrow_room),
    height: room.height + shortfall(setup, room, :low_ceiling),
  }
}
