// Which options are still available. A kit is small, so every complete setup is tried.
import ./choices { Choices, Option, Part }
import ./fit { Problem, Reason, are_problems_of, fits, shortfall, total_shortfall }
import ./kit { Kit, sample_kit }
import ./needs { has_focal_length, is_owned, really_fits }
import ./room { Room, largest_room }
import ./setup { Backdrop, Camera, Framing, Gap, Lens, Setup }

// A part that's still open is filled in with whatever is nearest to this.
fn usual_setup(kit: Kit) -> Setup {
  claim is_owned(result, kit)

  lens =
    kit.focal_lengths().min_by(it => ((it.equivalent(kit.camera) - 85).abs(), -it.focal_length))
  backdrop = kit.rolls.min_by(it => ((it.width - 180).abs(), -it.width))
  Setup {
    camera: kit.camera,
    framing: :shoulders,
    lens: lens else panic("a kit has a lens"),
    backdrop: backdrop else panic("a kit has a roll"),
    gap: :cm150,
  }
}

// Whether the setup keeps her choices, and takes all the rest from her kit.
spec fn completes(setup: Setup, choices: Choices, kit: Kit) -> Bool {
  choices.allow(setup)
    and setup.camera == kit.camera
    and (choices.lens is not none or has_focal_length(kit, setup.lens.focal_length))
    and (choices.backdrop is not none or kit.rolls.has(setup.backdrop))
}

fn completions(choices: Choices, kit: Kit) -> List<Setup> {
  claim every setup: Setup { result.has(setup) == completes(setup, choices, kit) }
  claim not result.is_empty()

  shots =
    pairs(chosen_or(choices.framing, Framing.all), chosen_or(choices.lens, kit.focal_lengths()))
  backgrounds = pairs(chosen_or(choices.backdrop, kit.backdrops()), chosen_or(choices.gap, Gap.all))
  setups = combinations(kit.camera, shots, backgrounds)
  prove setups.has(choices.filled_from(usual_setup(kit)))
  setups
}

fn pairs<A: Copy + Equal, B: Copy + Equal>(firsts: [A], seconds: [B]) -> List<(A, B)> {
  claim every pair: (A, B) {
    result.has(pair) == (firsts.has(pair.0) and seconds.has(pair.1))
  }

  firsts.flat_map(first => seconds.map(second => (first, second)))
}

fn combinations(
  camera: Camera,
  shots: [(Framing, Lens)],
  backgrounds: [(Backdrop, Gap)],
) -> List<Setup> {
  claim every setup: Setup {
    result.has(setup)
      == (setup.camera == camera
        and shots.has((setup.framing, setup.lens))
        and backgrounds.has((setup.backdrop, setup.gap)))
  }

  shots.flat_map(((framing, lens)) => backgrounds.map(((backdrop, gap)) => Setup {
    camera,
    framing,
    lens,
    backdrop,
    gap,
  }))
}

fn chosen_or<T: Copy + Equal>(chosen: T?, all: [T]) -> List<T> {
  claim every item: T {
    result.has(item) == (chosen == item or (chosen is none and all.has(item)))
  }

  if chosen is some(one) { [one] } else { all }
}

// The choices that have left the kit.
pub fn missing(choices: Choices, kit: Kit) -> List<Option> {
  claim every option: Option {
    result.has(option) == (choices.get(option.part()) == option and not option.is_in(kit))
  }

  Part.all.filter_map(part => choices.get(part)).filter(option => not option.is_in(kit))
}

// Every setup with these choices that she could put up.
pub fn owned_setups(choices: Choices, kit: Kit) -> List<Setup> {
  claim every setup: Setup {
    result.has(setup) == (choices.allow(setup) and is_owned(setup, kit))
  }

  if missing(choices, kit).is_empty() { completions(choices, kit) } else { [] }
}

// The kit's lists, which are worked out once for a whole search.
pub type Lists { lenses: List<Lens>, backdrops: List<Backdrop> }

pub fn Lists.of(kit: Kit) -> Lists { Lists { lenses: kit.focal_lengths(), backdrops: kit.rolls } }

// How unlike two setups are, counted in places along the lists. If `from` has something that has
// left the kit, that's one place from each of its neighbours.
pub fn Lists.steps(self, from: Setup, to: Setup) -> Int {
  framing = (Int(from.framing) - Int(to.framing)).abs()
  lens = @lenses.count(
    it => is_on_the_way(it.focal_length, from.lens.focal_length, to.lens.focal_length)
  )
  backdrop = @backdrops.count(it => is_on_the_way(it.width, from.backdrop.width, to.backdrop.width))
  framing + lens + backdrop + (Int(from.gap) - Int(to.gap)).abs()
}

fn is_on_the_way(size: Int, from: Int, to: Int) -> Bool { from < size <= to or to <= size < from }

// Completes the choices with a setup that fits. If none does, it gives the one that misses by
// least, and prefers one that only lacks space. A small room is then blamed for being small, and
// not for a lens that nobody chose.
pub fn best_setup(choices: Choices, room: Room, kit: Kit) -> Setup {
  claim completes(result, choices, kit)
  claim (is_owned(result, kit) and really_fits(result, room)) == some_setup_fits(choices, room, kit)
  claim every other: Setup {
    if completes(other, choices, kit) { badness(result, room) <= badness(other, room) }
  }

  least_bad(completions(choices, kit), room, kit)
}

// Of setups that are equally bad, it takes the first that's nearest to the usual one.
fn least_bad(setups: [Setup], room: Room, kit: Kit) -> Setup {
  require not setups.is_empty()
  claim setups.has(result)
  claim every other in setups { badness(result, room) <= badness(other, room) }

  (usual, lists) = (usual_setup(kit), Lists.of(kit))
  var best = setups[0]
  var least = (badness(best, room), lists.steps(usual, best))
  for setup in setups {
    miss = badness(setup, room)
    if miss > least.0 { continue }
    rank = (miss, lists.steps(usual, setup))
    if rank < least { (best, least) = (setup, rank) }
  }

  best
}

fn badness(setup: Setup, room: Room) -> (Bool, Int) {
  claim result.0 == not really_fits(setup, largest_room)
  claim result.1 == Reason.all.sum(reason => shortfall(setup, room, reason))
  claim really_fits(setup, room) == (result <= (false, 0))

  (not fits(setup, largest_room), total_shortfall(setup, room))
}

pub spec fn some_setup_fits(choices: Choices, room: Room, kit: Kit) -> Bool {
  any setup: Setup {
    choices.allow(setup) and is_owned(setup, kit) and really_fits(setup, room)
  }
}

pub data Objections { missing: List<Option> = [], problems: List<Problem> = [] }

pub fn Objections.is_empty(self) -> Bool { @missing.is_empty() and @problems.is_empty() }

// What stops the choices from fitting, however the open parts are filled in.
pub fn conflicts(choices: Choices, room: Room, kit: Kit) -> Objections {
  claim result.is_empty() == some_setup_fits(choices, room, kit)
  claim result.missing == missing(choices, kit)
  claim are_problems_of(result.problems, best_setup(choices, room, kit), room)

  // Finding one setup that fits is far quicker than finding the best.
  setups = completions(choices, kit)
  has_space = setups.any(setup => fits(setup, room))
  Objections {
    missing: missing(choices, kit),
    problems: if has_space { [] } else { fit.problems(least_bad(setups, room, kit), room) },
  }
}

// Why an option is unavailable, which is nothing if it's available. It would replace the choice in
// its own part, so only the other three count against it.
pub fn objections(option: Option, choices: Choices, room: Room, kit: Kit) -> Objections {
  claim never panics
  claim result.is_empty() == some_setup_fits(choices.choosing(option), room, kit)
  claim result.missing == missing(choices.choosing(option), kit)
  claim are_problems_of(result.problems, best_setup(choices.choosing(option), room, kit), room)

  // She's never offered what she hasn't got.
  claim if result.is_empty() { option.is_in(kit) }

  conflicts(choices.choosing(option), room, kit)
}

// She never loses an option by being given more space, or by leaving a part open.
pub proof fn more_freedom_never_hurts(
  choices: Choices,
  opened: Part,
  room: Room,
  larger: Room,
  kit: Kit,
) {
  require some_setup_fits(choices, room, kit)
  require larger.holds(room)
  claim some_setup_fits(choices, larger, kit)
  claim some_setup_fits(choices.without(opened), room, kit)
}

// Whether nothing in the kit that keeps these choices would fit any room.
pub fn is_hopeless(kit: Kit, kept: Choices) -> Bool {
  claim never panics
  claim result == not some_setup_fits(kept, largest_room, kit)
  claim every room: Room { not (result and some_setup_fits(kept, room, kit)) }

  not owned_setups(kept, kit).any(setup => fits(setup, largest_room))
}

// The sample kit is never hopeless, even if one of its options has to be kept.
pub proof fn the_sample_always_does(option: Option) {
  require option.is_in(sample_kit)

  spec kept = Choices {}.choosing(option)
  claim not is_hopeless(sample_kit, Choices {}) and not is_hopeless(sample_kit, kept)

  // This still fits with any one part replaced.
  spec roomy = Setup {
    camera: :full_frame,
    framing: :half,
    lens: Lens(200),
    backdrop: Backdrop(356),
    gap: :cm50,
  }

  prove really_fits(kept.filled_from(roomy), largest_room)
}
