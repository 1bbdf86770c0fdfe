const standard_zoom = OwnedLens { shortest: 24, longest: 105 }
const long_zoom = OwnedLens { shortest: 70, longest: 200 }

fn millimetres(lenses: [OwnedLens]) -> List<Int> {
  Kit { ..sample_kit, lenses }.focal_lengths().map(lens => lens.focal_length)
}

test "a zoom gives its ends, and the usual focal lengths between them" {
  expect millimetres([OwnedLens { shortest: 12, longest: 300 }])
    == [12, 24, 35, 50, 70, 85, 105, 135, 200, 300]
  expect millimetres([OwnedLens { shortest: 51, longest: 69 }]) == [51, 69]
}

test "a focal length is listed once and in order, however many lenses give it" {
  expect millimetres([prime(85), long_zoom, prime(40), standard_zoom])
    == [24, 35, 40, 50, 70, 85, 105, 135, 200]
}

test "the first-entered zoom is named, unless a prime would do" {
  hers = Kit { ..sample_kit, lenses: [long_zoom, standard_zoom, prime(85)] }
  expect hers.zoom_for(Lens(70)) == long_zoom and hers.zoom_for(Lens(50)) == standard_zoom
  expect hers.zoom_for(Lens(85)) is none and hers.zoom_for(Lens(100)) is none
}

test "a roll is refused within 2 cm of one of hers, and not at 3 cm" {
  expect sample_kit.refusal(:add_roll(Backdrop(each(178, 180, 182))))
    == :similar_roll(Backdrop(180))
  expect sample_kit.refusal(:add_roll(Backdrop(each(177, 183)))) is none
}

test "removing a lens leaves the rest in the order that she entered them" {
  var hers = Kit { ..sample_kit, lenses: [prime(85), long_zoom, standard_zoom] }
  hers.apply(:remove_lens(prime(85)))
  expect hers.lenses == [long_zoom, standard_zoom]
}

test "any kit that she can make is read back as it was saved" (changes: List<KitChange>) {
  var hers = copy sample_kit
  for change in changes { hers.apply(change) }
  expect json.try_decode<Kit>(json.encode(hers)) == hers
}

test "a saved kit that she couldn't have made isn't read" {
  saved = json.encode(Kit { camera: :aps_c, lenses: [long_zoom], rolls: [Backdrop(136)] })
  (from, to) = each(
    (`{"width":136}`, ""),
    (`{"width":136}`, `{"width":136},{"width":138}`),
    (`{"shortest":70,"longest":200}`, ""),
    ("70", "201"),
    ("200", "301"),
  )
  expect json.try_decode<Kit>(saved.replace(from, to)) is none
}
