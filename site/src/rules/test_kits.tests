import json
import ./choices { Choices, Option, Part }
import ./kit { Kit, KitChange, OwnedLens, sample_kit }
import ./setup { Backdrop, Camera, RollWidth }

pub fn kit_of(lenses: [OwnedLens], widths: [RollWidth], camera: Camera = :full_frame) -> Kit {
  rolls = widths.map(width => Backdrop(width))
  saved = json.fill(`{"camera":?,"lenses":?,"rolls":?}`, camera, lenses, rolls)
  json.try_decode<Kit>(saved) else panic("she couldn't have that kit")
}

// The sample's lenses and rolls, with this camera.
pub fn sample_on(camera: Camera) -> Kit {
  kit_of(sample_kit.lenses, sample_kit.rolls.map(roll => roll.width), camera)
}

// It gives 24 focal lengths, which is the most that eight lenses can.
pub fn largest_kit() -> Kit {
  zooms = List.filled_by(8, at => OwnedLens { shortest: 12 + 9 * at, longest: 300 - 30 * at })
  kit_of(zooms, [50, 100, 136, 180, 218, 272, 356, 500])
}

// A test generates one of these to get a kit, and choices that are mostly in it.
pub data Story {
  sold: List<(Bool, u8)>,
  changes: List<KitChange>,
  picks: List<(Part, u8)>,
  stray: Option?,
}

pub fn Story.kit(self) -> Kit {
  var hers = copy sample_kit
  for (is_lens, at) in @sold {
    (lens, roll) = (sample_kit.lenses[at % 6], sample_kit.rolls[at % 6])
    hers.apply(if is_lens { :remove_lens(lens) } else { :remove_roll(roll) })
  }

  for change in @changes { hers.apply(change) }
  hers
}

pub fn Story.choices(self, hers: Kit) -> Choices {
  var chosen = if @stray is some(option) { Choices {}.choosing(option) } else { Choices {} }
  for (part, pick) in @picks { chosen = chosen.choosing(picked(part, pick, chosen, hers)) }
  chosen
}

// One of the options that she'd see.
pub fn picked(part: Part, pick: u8, chosen: Choices, hers: Kit) -> Option {
  options = part.options(chosen, hers)
  options[Int(pick) % options.size]
}
