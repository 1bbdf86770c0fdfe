import json { Json }

pub const shortest_span = 100
pub const longest_span = 5000

// A side of the room, in centimetres.
pub type Span = Int where shortest_span <= it <= longest_span

pub const span_step = 5

// Moves a side along the multiples of 5 cm, downward if `steps` is negative, as far as its limits.
pub fn stepped(span: Span, steps: i8) -> Span {
  claim never panics
  claim result % 5 == 0
  claim if steps == 1 { span < result <= span + 5 or result == span == 5000 }
  claim if steps == -1 { span - 5 <= result < span or result == span == 100 }

  start = if steps > 0 { span / span_step } else { span.ceil_div(span_step) }
  ((start + steps) * span_step).clamp(shortest_span, longest_span)
}

// The length runs from the backdrop wall to the back wall, and the width along the backdrop wall.
pub data Room { length: Span, width: Span, height: Span }
pub Room is Json

pub const largest_room = Room { length: longest_span, width: longest_span, height: longest_span }

pub table Side | label: Str {
  length       | "Length"
  width        | "Width"
  height       | "Ceiling"
}

pub fn Room.span(self, side: Side) -> Span {
  match side {
    :length => @length
    :width => @width
    :height => @height
  }
}

pub fn Room.resized(self, side: Side, span: Span) -> Room {
  match side {
    :length => Room { ..self, length: span }
    :width => Room { ..self, width: span }
    :height => Room { ..self, height: span }
  }
}

// The same room, with the backdrop moved to the next wall.
pub fn Room.turned(self) -> Room { Room { length: @width, width: @length, height: @height } }

// How far the line through the backdrop's middle, the sitter and the camera is from a side wall.
pub fn Room.centre_line(self) -> Int { @width / 2 }

// Whether the room is at least as large as the other, on every side.
pub spec fn Room.holds(self, other: Room) -> Bool {
  @length >= other.length and @width >= other.width and @height >= other.height
}
