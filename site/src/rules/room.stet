import json { Json }

pub const shortest_span = 100
pub const longest_span = 5000

// A side of the room, in centimetres.
pub type Span = Int where shortest_span <= it <= longest_span

// The length runs from the backdrop wall to the back wall, and the width along the backdrop wall.
pub data Room { length: Span, width: Span, height: Span }
pub Room is Json

// The same room, with the backdrop moved to the next wall.
pub fn Room.turned(self) -> Room { Room { length: @width, width: @length, height: @height } }

// How far the line through the backdrop's middle, the sitter and the camera is from a side wall.
pub fn Room.centre_line(self) -> Int { @width / 2 }
