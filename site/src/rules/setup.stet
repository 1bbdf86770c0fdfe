// What a setup is made of. Lengths are whole centimetres, apart from focal lengths, which are
// millimetres, and the sensor's sides, which are tenths of a millimetre.
import json { Json }

// `crop` is a full-frame sensor's diagonal, as a percentage of this one's.
pub table Camera    | label: Str          | long_side: Int | short_side: Int | crop: Int {
  full_frame        | "Full frame"        | 360            | 240             | 100
  aps_c             | "APS-C"             | 235            | 156             | 153
  micro_four_thirds | "Micro Four Thirds" | 173            | 130             | 200
  medium_format     | "Medium format"     | 438            | 329             | 79
}

pub type Pose = seated | standing | group

// `height` is how much the picture takes in at the sitter. The camera is level, so the middle of
// the picture is at `lens_height` above the floor.
pub table Framing | label: Str           | height: Int | lens_height: Int | pose: Pose {
  headshot        | "Headshot"           | 45          | 114              | :seated
  shoulders       | "Head and shoulders" | 72          | 105              | :seated
  half            | "Half length"        | 108         | 135              | :standing
  three_quarter   | "Three-quarter"      | 144         | 120              | :standing
  full            | "Full length"        | 216         | 96               | :standing
  team            | "Team of three"      | 144         | 120              | :group
}

pub const shortest_focal_length = 12
pub const longest_focal_length = 300
pub type FocalLength = Int where shortest_focal_length <= it <= longest_focal_length

// A focal length to shoot at, whichever of her lenses gives it.
pub data Lens { focal_length: FocalLength }

pub fn Lens.new(focal_length: FocalLength) -> Lens { Lens { focal_length } }

// The focal length that gives the same view on a full-frame camera, to the nearest millimetre.
pub fn Lens.equivalent(self, camera: Camera) -> Int { (@focal_length * camera.crop + 50) / 100 }

pub fn every_lens() -> List<Lens> {
  claim every lens: Lens { result.has(lens) }

  lenses = List.filled_by(
    longest_focal_length - shortest_focal_length + 1,
    at => Lens(shortest_focal_length + at),
  )
  prove every lens: Lens {
    lenses[lens.focal_length - shortest_focal_length] == lens and lenses.has(lens)
  }

  lenses
}

pub const narrowest_roll = 50
pub const widest_roll = 500
pub type RollWidth = Int where narrowest_roll <= it <= widest_roll

// Each backdrop is a roll of paper that hangs from a crossbar between two stands.
pub data Backdrop { width: RollWidth }

pub fn Backdrop.new(width: RollWidth) -> Backdrop { Backdrop { width } }

pub fn every_backdrop() -> List<Backdrop> {
  claim every backdrop: Backdrop { result.has(backdrop) }

  backdrops = List.filled_by(widest_roll - narrowest_roll + 1, at => Backdrop(narrowest_roll + at))
  prove every roll: Backdrop {
    backdrops[roll.width - narrowest_roll] == roll and backdrops.has(roll)
  }

  backdrops
}

// The gap is the distance from the paper to the sitter.
pub table Gap | depth: Int | shadow: Str {
  cm50        | 50         | "Hard shadow"
  cm75        | 75         | "Clear shadow"
  cm100       | 100        | "Soft shadow"
  cm150       | 150        | "Faint shadow"
  cm200       | 200        | "No shadow"
  cm250       | 250        | "No shadow, darker paper"
}

pub Camera is Json
pub Framing is Json
pub Lens is Json
pub Backdrop is Json
pub Gap is Json

// A complete setup has one of each.
pub data Setup { camera: Camera, framing: Framing, lens: Lens, backdrop: Backdrop, gap: Gap }

// The camera is held upright for everything but a group.
pub fn Framing.is_upright(self) -> Bool { @pose != :group }

pub fn Setup.sensor_width(self) -> Int {
  if @framing.is_upright() { @camera.short_side } else { @camera.long_side }
}

pub fn Setup.sensor_height(self) -> Int {
  if @framing.is_upright() { @camera.long_side } else { @camera.short_side }
}

// The focal length in the same unit as the sensor's sides.
pub fn Setup.focal_tenths(self) -> Int { 10 * @lens.focal_length }
