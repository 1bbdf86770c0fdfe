// Turns centimetres into the floor plan's own units, by the same factor along and across the room.

pub const plan_width = 660.0
pub const plan_height = 470.0

// The room is drawn in this part of the plan, and the rest is for labels and the tape measure.
const left = 52.0
const top = 40.0
const usable_width = 580.0
const usable_height = 326.0

// A smaller room isn't enlarged any further, so that its walls are seen to close in.
const least_length = 560
const least_width = 340

pub type Scale { pub readonly factor: F64, side_wall: F64 }

// `length` and `width` take in everything that's drawn, including what goes through a wall.
pub fn Scale.new(length: Int, width: Int, room_width: Int) -> Scale {
  factor =
    min(usable_width / F64(max(length, least_length)), usable_height / F64(max(width, least_width)))
  Scale { factor, side_wall: top + (usable_height - F64(room_width) * factor) / 2.0 }
}

pub fn Scale.size(self, cm: Int) -> F64 { F64(cm) * @factor }

pub fn Scale.x(self, from_backdrop_wall: Int) -> F64 { left + @size(from_backdrop_wall) }

pub fn Scale.y(self, from_side_wall: Int) -> F64 { @side_wall + @size(from_side_wall) }

// Moves labels apart, keeping them in order and on the plan. Each is given by its middle. If they
// take turns in two rows, a line down to the lower row passes between those above it.
pub fn spread(wanted: [F64], label_width: F64, rows: Int = 1) -> List<F64> {
  (margin, spacing) = (label_width / 2.0, label_width / F64(rows))
  var placed = List<F64>()
  for index, x in wanted {
    leftmost = if placed.last() is some(previous) { previous + spacing } else { margin }
    rightmost = plan_width - margin - F64(wanted.size - index - 1) * spacing
    placed.push(max(leftmost, min(x, rightmost)))
  }

  placed
}

expect spread([100.0, 300.0], 80.0) == [100.0, 300.0]
expect spread([10.0, 20.0, 640.0, 650.0], 80.0) == [40.0, 120.0, 540.0, 620.0]
expect spread([10.0, 20.0, 640.0, 650.0], 80.0, rows: 2) == [40.0, 80.0, 580.0, 620.0]
