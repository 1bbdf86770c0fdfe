// Reading a room's side or a roll's width as she types it.
import ./room { Span, longest_span, shortest_span }
import ./setup { Backdrop, narrowest_roll, widest_roll }
import ./units { Units }

pub type LengthMistake = unreadable | out_of_range(least: Int, most: Int)

pub fn read_side(typed: Str, units: Units) -> Span {
  read_between(typed, units, shortest_span, longest_span)
}

pub fn read_roll(typed: Str, units: Units) -> Backdrop {
  Backdrop(read_between(typed, units, narrowest_roll, widest_roll))
}

fn read_between(typed: Str, units: Units, least: Int, most: Int) -> Int {
  cm = units.read(typed) else fail LengthMistake.unreadable
  if cm < least or cm > most { fail LengthMistake.out_of_range(least, most) }
  cm
}
