// The words for options and problems, so that each is put the same way all over the page.
import ./rules/choices { Option }
import ./rules/fit { Problem }
import ./rules/layout { stand_reach }
import ./rules/units { Units }

pub fn name(option: Option, units: Units) -> Text {
  match option {
    :framing(framing) => framing.label
    :lens(lens) => "{lens.focal_length} mm"
    :backdrop(backdrop) => "{units.length(backdrop.width)} paper"
    :gap(gap) => "{units.between(stand_reach, stand_reach + gap.depth)} gap"
  }
}

pub fn hint(option: Option) -> Str {
  match option {
    :framing(framing) => match framing.pose {
      :seated => "Seated"
      :standing => "Standing"
      :group => "Standing, landscape"
    }
    :lens(lens) => lens.character
    :backdrop(backdrop) => backdrop.transport
    :gap(gap) => gap.shadow
  }
}

pub fn complaint(problem: Problem, units: Units) -> Text {
  amount = units.shortfall(problem.shortfall)
  match problem.reason {
    :short_room => "Room {amount} too short"
    :narrow_room => "Room {amount} too narrow"
    :low_ceiling => "Ceiling {amount} too low"
    :narrow_backdrop => "Paper {amount} too narrow"
    :too_close => "Camera {amount} too close"
  }
}
