// Which options are still available. The kit is small, so every complete setup is tried.
import ./choices { Choices, Option, Part }
import ./fit { Problem, Reason, are_problems_of, fits, shortfall, total_shortfall }
import ./kit { Backdrop, Framing, Gap, Lens, Setup }
import ./needs { really_fits }
import ./room { Room, largest_room }

// A part that's still open is filled in with whatever is nearest to this.
const usual = Setup {
  camera: :full_frame,
  framing: :shoulders,
  lens: Lens(85),
  backdrop: Backdrop(180),
  gap: :cm150,
}

pub fn completions(choices: Choices) -> List<Setup> {
  claim every setup: Setup { result.has(setup) == choices.allow(setup) }

  framings = chosen_or(choices.framing, Framing.all)
  lenses = chosen_or(choices.lens, kit.sample_lenses)
  backdrops = chosen_or(choices.backdrop, kit.sample_rolls)
  gaps = chosen_or(choices.gap, Gap.all)
  framings.flat_map(framing => lenses.flat_map(lens => backdrops.flat_map(backdrop => gaps.map(gap => Setup { camera: :full_frame, framing, lens, backdrop, gap }))))
}

fn chosen_or<T: Copy>(chosen: T?, all: [T]) -> List<T> {
  if chosen is some(one) { [one] } else { all }
}

fn lens_place(setup: Setup) -> Int {
  kit.sample_lenses.count(it => it.focal_length < setup.lens.focal_length)
}

fn roll_place(setup: Setup) -> Int {
  kit.sample_rolls.count(it => it.width < setup.backdrop.width)
}

// How unlike two setups are, counted in places along the kit's lists.
pub fn steps_between(a: Setup, b: Setup) -> Int {
  shot = (Int(a.framing) - Int(b.framing)).abs() + (lens_place(a) - lens_place(b)).abs()
  background = (roll_place(a) - roll_place(b)).abs() + (Int(a.gap) - Int(b.gap)).abs()
  shot + background
}

// Completes the choices with a setup that fits. If none does, it gives the one that misses by
// least, and prefers one that only lacks space. A small room is then blamed for being small, and
// not for a lens that nobody chose.
pub fn best_setup(choices: Choices, room: Room) -> Setup {
  claim choices.allow(result)
  claim really_fits(result, room) == some_setup_fits(choices, room)
  claim every other: Setup {
    if choices.allow(other) { badness(result, room) <= badness(other, room) }
  }

  prove completions(choices).has(choices.filled_from(usual))
  best = completions(choices).min_by(setup => (badness(setup, room), steps_between(setup, usual)))
  best else panic("any choices can be completed")
}

fn badness(setup: Setup, room: Room) -> (Bool, Int) {
  claim result.0 == not really_fits(setup, largest_room)
  claim result.1 == Reason.all.sum(reason => shortfall(setup, room, reason))
  claim really_fits(setup, room) == (result <= (false, 0))

  (not fits(setup, largest_room), total_shortfall(setup, room))
}

pub spec fn some_setup_fits(choices: Choices, room: Room) -> Bool {
  any setup: Setup { choices.allow(setup) and really_fits(setup, room) }
}

// What stops the choices from fitting, however the open parts are filled in.
pub fn conflicts(choices: Choices, room: Room) -> List<Problem> {
  claim result.is_empty() == some_setup_fits(choices, room)
  claim are_problems_of(result, best_setup(choices, room), room)

  fit.problems(best_setup(choices, room), room)
}

// Why an option is unavailable, which is nothing if it's available. It would replace the choice in
// its own part, so only the other three count against it.
pub fn objections(option: Option, choices: Choices, room: Room) -> List<Problem> {
  claim never panics
  claim result.is_empty() == some_setup_fits(choices.choosing(option), room)
  claim every problem in result { problem.shortfall > 0 }
  claim are_problems_of(result, best_setup(choices.choosing(option), room), room)

  conflicts(choices.choosing(option), room)
}

// She never loses an option by being given more space, or by leaving a part open.
pub proof fn more_freedom_never_hurts(choices: Choices, opened: Part, room: Room, larger: Room) {
  require some_setup_fits(choices, room)
  require larger.holds(room)
  claim some_setup_fits(choices, larger)
  claim some_setup_fits(choices.without(opened), room)
}
