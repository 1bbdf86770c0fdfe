test "a prime is read with or without its unit" (mm: FocalLength) {
  expect read_lens(each("{mm}", "{mm}mm", " {mm} MM ")) == prime(mm)
}

test "a zoom is read with either dash" {
  expect read_lens(each("70-200", "70–200", "70-200mm", "70 – 200 mm", "70mm-200mm"))
    == OwnedLens { shortest: 70, longest: 200 }
}

test "anything else is refused, with its reason" {
  for typed in ["", "mm", "85.5", "85,5", "8 5", "-85", "+85", "85-", "24-70-200", "85 cm"] {
    expect read_lens(typed) fails LensMistake.unreadable
  }

  for typed in ["11", "301", "11-24", "70-301"] {
    expect read_lens(typed) fails LensMistake.out_of_range
  }

  for typed in ["200-70", "70-70"] { expect read_lens(typed) fails LensMistake.ends_out_of_order }
}
