// Giving up some choices for others, which both the offers and the advice may do.
import ./choices { Choices, Option, Part }
import ./search { Lists }
import ./setup { Setup }
import ./ways_out_specs { are_open_alike }

pub data Swap { key part: Part, from: Option, to: Option }

pub fn changed_parts(before: Choices, after: Choices) -> List<Part> {
  Part.all.filter(part => match part {
    :framing => before.framing != after.framing
    :lens => before.lens != after.lens
    :backdrop => before.backdrop != after.backdrop
    :gap => before.gap != after.gap
  })
}

// Each choice that differs, so that an offer can say all that it would change.
pub fn swaps(before: Choices, after: Choices) -> List<Swap> {
  claim every part: Part {
    if before.get(part) is some(from) and after.get(part) is some(to) {
      result.has(Swap { part, from, to }) == (from != to)
    }
  }

  claim every swap in result {
    before.get(swap.part) == swap.from and after.get(swap.part) == swap.to
  }

  changed_parts(before, after)
    .filter_map(part => Swap { part, from: try before.get(part), to: try after.get(part) })
}

// The parts that have been chosen take the setup's options, and the open ones stay open.
pub fn moved_to(choices: Choices, setup: Setup) -> Choices {
  claim result.allow(setup)
  claim are_open_alike(result, choices)

  Choices {
    framing: choices.framing.map(_ => setup.framing),
    lens: choices.lens.map(_ => setup.lens),
    backdrop: choices.backdrop.map(_ => setup.backdrop),
    gap: choices.gap.map(_ => setup.gap),
  }
}

// How many choices a setup would change, and then how far.
pub fn upheaval(choices: Choices, setup: Setup, lists: Lists) -> (Int, Int) {
  changed = changed_parts(choices, moved_to(choices, setup))
  (changed.size, lists.steps(choices.filled_from(setup), setup))
}
