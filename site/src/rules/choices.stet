// What the photographer has chosen so far.
import json { Json }
import ./choices_v1 { ChoicesV1 }
import ./kit { Kit }
import ./setup { Backdrop, Framing, Gap, Lens, Setup, every_backdrop, every_lens }

pub table Part | label: Str {
  framing      | "Framing"
  lens         | "Lens"
  backdrop     | "Backdrop width"
  gap          | "Gap behind the sitter"
}

pub type Option = framing(Framing) | lens(Lens) | backdrop(Backdrop) | gap(Gap)

// A part that's none is still open.
pub data Choices {
  framing: Framing? = none,
  lens: Lens? = none,
  backdrop: Backdrop? = none,
  gap: Gap? = none,
}

pub Choices is Json {
  version = 2

  fn upgrade(take old: ChoicesV1) -> Choices {
    Choices {
      framing: old.framing,
      lens: old.lens.map(lens => Lens(lens.focal_length)),
      backdrop: old.backdrop.map(backdrop => Backdrop(backdrop.width)),
      gap: old.gap,
    }
  }
}

pub fn Part.options(self, choices: Choices, kit: Kit) -> List<Option> {
  // Nothing is left off a list, so an unavailable option stays in sight. So does a choice that has
  // left the kit.
  claim every option: Option {
    result.has(option)
      == (option.part() == self and (option.is_in(kit) or choices.get(self) == option))
  }

  possible = match self {
    :framing => Framing.all.map(framing => Option.framing(framing))
    :lens => every_lens().map(lens => Option.lens(lens))
    :backdrop => every_backdrop().map(backdrop => Option.backdrop(backdrop))
    :gap => Gap.all.map(gap => Option.gap(gap))
  }

  possible.filter(option => option.is_in(kit) or choices.get(self) == option)
}

pub fn Option.is_in(self, kit: Kit) -> Bool {
  match self {
    :lens(lens) => kit.gives(lens)
    :backdrop(backdrop) => kit.rolls.has(backdrop)
    :framing(_) | :gap(_) => true
  }
}

pub fn Option.part(self) -> Part {
  match self {
    :framing(_) => :framing
    :lens(_) => :lens
    :backdrop(_) => :backdrop
    :gap(_) => :gap
  }
}

pub fn option_in(setup: Setup, part: Part) -> Option {
  match part {
    :framing => :framing(setup.framing)
    :lens => :lens(setup.lens)
    :backdrop => :backdrop(setup.backdrop)
    :gap => :gap(setup.gap)
  }
}

pub fn Choices.get(self, part: Part) -> Option? {
  match part {
    :framing => Option.framing(try @framing)
    :lens => Option.lens(try @lens)
    :backdrop => Option.backdrop(try @backdrop)
    :gap => Option.gap(try @gap)
  }
}

// The claims about choices are written with `get`, `option_in` and `part`, which the code uses too.
// This ties those to the fields, so that a slip in one can't hide a change.
pub proof fn parts_are_the_fields(choices: Choices, setup: Setup) {
  claim (choices.get(:framing) == :framing(setup.framing)) == (choices.framing == setup.framing)
  claim (choices.get(:lens) == :lens(setup.lens)) == (choices.lens == setup.lens)
  claim (choices.get(:backdrop) == :backdrop(setup.backdrop))
    == (choices.backdrop == setup.backdrop)
  claim (choices.get(:gap) == :gap(setup.gap)) == (choices.gap == setup.gap)
  claim every part: Part {
    if choices.get(part) is some(option) { option.part() == part }
  }

  claim every part: Part { Choices.of(setup).get(part) == option_in(setup, part) }
  claim every other: Setup {
    Choices.of(setup).allow(other) == (other == Setup { ..setup, camera: other.camera })
  }
}

pub fn Choices.choosing(self, option: Option) -> Choices {
  claim result.get(option.part()) == option
  claim every part: Part { part == option.part() or result.get(part) == @get(part) }

  match option {
    :framing(framing) => Choices { ..self, framing }
    :lens(lens) => Choices { ..self, lens }
    :backdrop(backdrop) => Choices { ..self, backdrop }
    :gap(gap) => Choices { ..self, gap }
  }
}

pub fn Choices.without(self, opened: Part) -> Choices {
  claim result.get(opened) is none
  claim every part: Part { part == opened or result.get(part) == @get(part) }

  match opened {
    :framing => Choices { ..self, framing: none }
    :lens => Choices { ..self, lens: none }
    :backdrop => Choices { ..self, backdrop: none }
    :gap => Choices { ..self, gap: none }
  }
}

// Whether the setup has everything that's been chosen.
pub fn Choices.allow(self, setup: Setup) -> Bool {
  claim result == every part: Part { @get(part) is none or @get(part) == option_in(setup, part) }

  @filled_from(setup) == setup
}

// Takes the camera and the open parts from `fallback`.
pub fn Choices.filled_from(self, fallback: Setup) -> Setup {
  Setup {
    camera: fallback.camera,
    framing: @framing else fallback.framing,
    lens: @lens else fallback.lens,
    backdrop: @backdrop else fallback.backdrop,
    gap: @gap else fallback.gap,
  }
}

pub fn Choices.of(setup: Setup) -> Choices {
  Choices { framing: setup.framing, lens: setup.lens, backdrop: setup.backdrop, gap: setup.gap }
}
