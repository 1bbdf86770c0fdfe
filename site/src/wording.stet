// The words for options and problems, so that each is put the same way all over the page.
import ./rules/choices { Option }
import ./rules/fit { Problem, Reason }
import ./rules/kit { OwnedLens, Refusal, most_items, roll_tolerance }
import ./rules/layout { Layout, stand_reach, standing_height }
import ./rules/length_entry { LengthMistake }
import ./rules/lens_entry { LensMistake }
import ./rules/plan { Plan }
import ./rules/room { Room, Side, Span }
import ./rules/search { Objections }
import ./rules/setup { Camera, Setup, longest_focal_length, shortest_focal_length }
import ./rules/swaps { Swap, swaps }
import ./rules/units { Units }

pub const hopeless = "Nothing in your kit would do, in any room."
pub const roll_example = "1.35 m or 53 in"

pub fn name(option: Option, units: Units) -> Text {
  match option {
    :framing(framing) => framing.label
    :lens(lens) => "{lens.focal_length} mm"
    :backdrop(backdrop) => "{units.length(backdrop.width)} paper"
    :gap(gap) => "{units.between(stand_reach, stand_reach + gap.depth)} gap"
  }
}

pub fn lens_name(lens: OwnedLens) -> Text {
  if lens.is_zoom() { "{lens.shortest}–{lens.longest} mm zoom" } else { "{lens.shortest} mm prime" }
}

pub fn hint(option: Option, camera: Camera) -> Str {
  match option {
    :framing(framing) => match framing.pose {
      :seated => "Seated"
      :standing => "Standing"
      :group => "Standing, landscape"
    }
    :lens(lens) => character(lens.equivalent(camera))
    :backdrop(backdrop) => transport(backdrop.width)
    :gap(gap) => gap.shadow
  }
}

// The rows part halfway between 35, 50, 85, 105, 135 and 200 mm.
table character(equivalent: Int) -> Str {
  0..=42    => "Wide, stretches faces"
  43..=67   => "Normal, feels close"
  68..=94   => "Classic portrait"
  95..=119  => "Gently flattering"
  120..=167 => "Flattens features"
  else      => "Very compressed"
}

table transport(width: Int) -> Str {
  0..=100   => "Goes on the train"
  101..=136 => "Goes in a taxi"
  137..=180 => "Goes in a hatchback"
  181..=218 => "Goes in an estate car"
  219..=272 => "Needs a van"
  else      => "Needs a van and a friend"
}

pub fn complaint(problem: Problem, units: Units) -> Text {
  amount = units.shortfall(problem.shortfall)
  match problem.reason {
    :short_room => "Room {amount} too short"
    :narrow_room => "Room {amount} too narrow"
    :low_ceiling => "Ceiling {amount} too low"
    :narrow_backdrop => "Paper {amount} too narrow"
    :too_close => "Camera {amount} too close"
  }
}

pub fn consequence(reason: Reason, setup: Setup) -> Str {
  match reason {
    :short_room => "You'd be pushed into the back wall."
    :narrow_room => "The stands wouldn't fit between the side walls."
    :low_ceiling => if Layout.of(setup).ceiling_for_paper() > standing_height {
      "The paper couldn't hang high enough for the picture."
    } else {
      "You couldn't stand up straight."
    }
    :narrow_backdrop => "The picture would run up to the paper's edges, or past them."
    :too_close => "You'd crowd the sitter, and stretch their face."
  }
}

pub fn absence(option: Option, units: Units) -> Text { "{name(option, units)} isn't in your kit" }

pub fn reasons(objections: Objections, units: Units) -> List<Text> {
  objections.missing.map(option => absence(option, units))
    + objections.problems.map(problem => complaint(problem, units))
}

pub fn complaints(objections: Objections, units: Units) -> Text {
  reasons(objections, units).map(reason => "{reason}.").join(" ")
}

// Names all that an offer changes.
pub fn offer(stuck: Plan, way: Plan, units: Units) -> Text {
  var sentences = swap_sentences(stuck, way, units)
  if way.room != stuck.room {
    sentences.insert(0, "Put the backdrop on the {units.length(way.room.width)} wall")
  }

  sentences.join(". ")
}

pub fn advice(stuck: Plan, advised: Plan, units: Units) -> Text {
  sizes = Side.all
    .filter(side => advised.room.span(side) > stuck.room.span(side))
    .map(side => "{units.at_least(advised.room.span(side))} {adjective(side)}")
  var text = "Ask for a room at least {listed(sizes)}."
  for sentence in swap_sentences(stuck, advised, units) { text.add(" {sentence}.") }

  text
}

fn swap_sentences(stuck: Plan, way: Plan, units: Units) -> List<Text> {
  swaps(stuck.choices, way.choices).map(swap => swap_sentence(swap, units))
}

// A roll that has left the kit can be the same to the nearest inch as one that's in it.
fn swap_sentence(swap: Swap, units: Units) -> Text {
  telling = if name(swap.from, units) == name(swap.to, units) { Units.metric } else { units }
  "Swap {name(swap.from, telling)} for {name(swap.to, telling)}"
}

table adjective(side: Side) -> Str {
  :length => "long"
  :width  => "wide"
  :height => "high"
}

// A side's field goes back to the size that's `kept`.
pub fn side_mistake(mistake: LengthMistake, kept: Span, units: Units) -> Text {
  "Still {units.length(kept)}. {length_mistake(mistake, "a length such as {units.example}", units)}"
}

pub fn roll_mistake(mistake: LengthMistake, units: Units) -> Text {
  length_mistake(mistake, "a width such as {roll_example}", units)
}

// The limits are rounded inward, so that each can be typed as it's written.
fn length_mistake(mistake: LengthMistake, wanted: Str, units: Units) -> Text {
  match mistake {
    :unreadable => "Write {wanted}."
    :out_of_range(least, most) => "Enter from {units.at_least(least)} to {units.at_most(most)}."
  }
}

pub fn lens_mistake(mistake: LensMistake) -> Text {
  match mistake {
    :unreadable => "Write whole millimetres, such as 85 mm or 70–200 mm."
    :out_of_range => "Enter from {shortest_focal_length} mm to {longest_focal_length} mm."
    :ends_out_of_order => "A zoom has two different ends, with the shorter first."
  }
}

pub fn refusal(reason: Refusal, units: Units) -> Text {
  match reason {
    :same_lens(lens) => "You already have the {lens_name(lens)}."
    :too_many_lenses => "Your kit holds up to {most_items} lenses. Remove one first."
    :last_lens => "Your kit needs at least one lens. Add another first."
    :similar_roll(roll) => "You already have a roll within {roll_tolerance} cm of that, which is {units.length(roll.width)} wide."
    :too_many_rolls => "Your kit holds up to {most_items} rolls. Remove one first."
    :last_roll => "Your kit needs at least one roll. Add another first."
  }
}

pub fn listed(items: [Text]) -> Text {
  if items.size < 2 { return items.join("") }
  "{items[..items.size - 1].join(", ")} and {items[items.size - 1]}"
}

expect listed(["a", "b", "c"]) == "a, b and c"
