// Reading a lens as she types it: "85", or "70-200" for a zoom, with or without "mm".
import ./kit { OwnedLens, prime }
import ./setup { FocalLength }

pub type LensMistake = unreadable | out_of_range | ends_out_of_order

pub fn read_lens(typed: Str) -> OwnedLens {
  text = typed.lower_ascii().replace("–", "-")
  (first, second) = text.cut('-')
  shortest = read_end(first)
  longest = read_end(second else return prime(shortest))
  if shortest >= longest { fail LensMistake.ends_out_of_order }
  OwnedLens { shortest, longest }
}

fn read_end(text: Str) -> FocalLength {
  digits = (text.trim().strip_suffix("mm") else text).trim()
  number = digits.parse_digits(10) else fail LensMistake.unreadable
  FocalLength.of(number) else fail LensMistake.out_of_range
}
