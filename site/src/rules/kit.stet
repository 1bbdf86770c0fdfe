// The camera, lenses and rolls that she owns, and every way in which they can be changed.
import json { Json }
import ./needs { has_focal_length }
import ./setup { Backdrop, Camera, FocalLength, Lens }

pub const most_items = 8

// Rolls that are this near in width count as the same.
pub const roll_tolerance = 2

// A zoom gives those of these that are between its ends.
const zoom_stops = [
  Lens(24), Lens(35), Lens(50), Lens(70), Lens(85), Lens(105), Lens(135), Lens(200),
]

// A prime's two ends are the same.
pub data OwnedLens { shortest: FocalLength, longest: FocalLength } where shortest <= longest

pub fn prime(focal_length: FocalLength) -> OwnedLens {
  OwnedLens { shortest: focal_length, longest: focal_length }
}

pub fn OwnedLens.is_zoom(self) -> Bool { @shortest < @longest }

fn OwnedLens.gives(self, lens: Lens) -> Bool {
  mm = lens.focal_length
  mm == @shortest or mm == @longest or (@shortest < mm < @longest and zoom_stops.has(lens))
}

fn are_alike(a: Backdrop, b: Backdrop) -> Bool { (a.width - b.width).abs() <= roll_tolerance }

// Both lists are in the order that she entered them.
pub type Kit {
  pub readonly camera: Camera,
  pub readonly lenses: List<OwnedLens>,
  pub readonly rolls: List<Backdrop>,
} where 1 <= lenses.size <= most_items and 1 <= rolls.size <= most_items
  claim every later in 0..@lenses.size {
    every earlier in 0..later { @lenses[earlier] != @lenses[later] }
  }
  claim every later in 0..@rolls.size {
    every earlier in 0..later { (@rolls[earlier].width - @rolls[later].width).abs() > 2 }
  }

pub OwnedLens is Json
pub Kit is Json

pub const sample_kit = Kit {
  camera: :full_frame,
  lenses: [prime(35), prime(50), prime(85), prime(105), prime(135), prime(200)],
  rolls: [Backdrop(100), Backdrop(136), Backdrop(180), Backdrop(218), Backdrop(272), Backdrop(356)],
}

pub fn Kit.gives(self, lens: Lens) -> Bool {
  claim result == has_focal_length(self, lens.focal_length)

  @lenses.any(owned => owned.gives(lens))
}

// Each focal length comes once, in rising order, however many lenses give it.
pub fn Kit.focal_lengths(self) -> List<Lens> {
  claim every lens: Lens { result.has(lens) == @gives(lens) }

  ends = @lenses.map(owned => Lens(owned.shortest)) + @lenses.map(owned => Lens(owned.longest))
  distinct(ends + zoom_stops.filter(lens => @gives(lens))).sorted_by(lens => lens.focal_length)
}

fn distinct(lenses: [Lens]) -> List<Lens> {
  claim every lens: Lens { result.has(lens) == lenses.has(lens) }

  var found = List<Lens>()
  for next in lenses {
    if not found.has(next) { found.push(next) }
  }

  found
}

// These are in rising order too.
pub fn Kit.backdrops(self) -> List<Backdrop> {
  claim every backdrop: Backdrop { result.has(backdrop) == @rolls.has(backdrop) }

  @rolls.sorted_by(roll => roll.width)
}

// The zoom to put on the camera, which is none if a prime would do.
pub fn Kit.zoom_for(self, lens: Lens) -> OwnedLens? {
  claim (result is none) == (@lenses.has(prime(lens.focal_length)) or not @gives(lens))
  claim if result is some(zoom) { @lenses.has(zoom) and zoom.is_zoom() and zoom.gives(lens) }

  if @lenses.has(prime(lens.focal_length)) { return none }
  @lenses.first_where(owned => owned.gives(lens))
}

pub type KitChange =
  | pick(Camera)
  | add_lens(OwnedLens)
  | remove_lens(OwnedLens)
  | add_roll(Backdrop)
  | remove_roll(Backdrop)

pub type Refusal =
  | same_lens(OwnedLens)
  | too_many_lenses
  | last_lens
  | similar_roll(Backdrop)
  | too_many_rolls
  | last_roll

pub fn Kit.refusal(self, change: KitChange) -> Refusal? {
  claim (result is none) == match change {
    :pick(_) => true
    :add_lens(lens) => @lenses.size < 8 and not @lenses.has(lens)
    :remove_lens(lens) => @lenses.size > 1 or not @lenses.has(lens)
    :add_roll(roll) => @rolls.size < 8
      and every hers in @rolls { (hers.width - roll.width).abs() > 2 }
    :remove_roll(roll) => @rolls.size > 1 or not @rolls.has(roll)
  }

  match change {
    :add_lens(lens) if @lenses.has(lens) => :same_lens(lens)
    :add_lens(_) if @lenses.size == most_items => :too_many_lenses
    :remove_lens(lens) if @lenses == [lens] => :last_lens
    :add_roll(roll) if @rolls.first_where(it => are_alike(it, roll)) is some(hers) =>
      :similar_roll(hers)
    :add_roll(_) if @rolls.size == most_items => :too_many_rolls
    :remove_roll(roll) if @rolls == [roll] => :last_roll
    else => none
  }
}

pub fn Kit.apply(edit self, change: KitChange) {
  claim never panics

  spec is_refused = (old self).refusal(change) is not none
  claim if is_refused { self == old self }

  // Otherwise, it changes just the item that she named.
  claim @camera == if change is :pick(picked) { picked } else { old @camera }
  claim is_refused or every lens: OwnedLens {
    @lenses.has(lens)
      == (change == :add_lens(lens) or ((old @lenses).has(lens) and change != :remove_lens(lens)))
  }

  claim is_refused or every roll: Backdrop {
    @rolls.has(roll)
      == (change == :add_roll(roll) or ((old @rolls).has(roll) and change != :remove_roll(roll)))
  }

  if @refusal(change) is not none { return }
  match change {
    :pick(camera) => @camera = camera
    :add_lens(lens) => @lenses.push(lens)
    :remove_lens(lens) => if @lenses.find(lens) is some(at) { _ = @lenses.remove(at) }
    :add_roll(roll) => @rolls.push(roll)
    :remove_roll(roll) => if @rolls.find(roll) is some(at) { _ = @rolls.remove(at) }
  }
}
