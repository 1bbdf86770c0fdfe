// The list of tape marks, which the floor plan and the sheet both show.
import ./layout { Layout }
import ./needs { really_fits }
import ./room { Room }
import ./setup { Setup }

pub table Place  | label: Str {
  backdrop       | "Backdrop"
  paper_edge     | "Paper's edge"
  sitter         | "Sitter"
  camera         | "Camera"
  standing_limit | "Keep clear"
}

// `at` is the distance from the backdrop wall, and `previous` is that of the mark before.
pub data Mark { key place: Place, letter: Text, at: Int, previous: Int }

fn distance_to(place: Place, layout: Layout) -> Int? {
  match place {
    :backdrop => layout.backdrop
    :paper_edge => layout.paper_edge
    :sitter => layout.sitter
    :camera => layout.camera
    :standing_limit => layout.standing_limit
  }
}

spec fn has_mark(marks: [Mark], place: Place, at: Int) -> Bool {
  any mark in marks { mark.place == place and mark.at == at }
}

// The marks are lettered in the order that she meets them, walking out from the backdrop wall.
pub fn tape_marks(layout: Layout) -> List<Mark> {
  claim never panics

  // Each place has one mark, at the layout's distance, and there are no others.
  claim has_mark(result, :backdrop, layout.backdrop)
  claim has_mark(result, :sitter, layout.sitter)
  claim has_mark(result, :camera, layout.camera)
  claim has_mark(result, :standing_limit, layout.standing_limit)
  claim if layout.paper_edge is some(edge) { has_mark(result, :paper_edge, edge) }
  claim every mark in result { distance_to(mark.place, layout) == mark.at }
  claim result.size == if layout.paper_edge is none { 4 } else { 5 }

  // They go outward from the wall, and each is measured from the one before.
  claim every i in 1..result.size { result[i - 1].at <= result[i].at }
  claim every i in 0..result.size { result[i].letter == ["A", "B", "C", "D", "E"][i] }
  claim every i in 0..result.size {
    result[i].previous == if i == 0 { 0 } else { result[i - 1].at }
  }

  stops = Place.all.filter_map(place => (place, try distance_to(place, layout)))
  var found = List<Mark>()
  for index, (place, at) in stops.sorted_by(stop => stop.1) {
    found.push(Mark {
      place,
      letter: "ABCDE"[index..index + 1],
      at,
      previous: found.last()?.at else 0,
    })
  }

  found
}

// When a setup fits, every mark is in the room before it's rounded. Only her space to stand may end
// at the back wall. For the marks that she tapes, see `rounding_does_no_harm` in round_marks.stet.
pub proof fn unrounded_marks_are_in_the_room(setup: Setup, room: Room) {
  require really_fits(setup, room)
  claim every mark in tape_marks(Layout.of(setup)) {
    0 < mark.at < room.length or (mark.at == room.length and mark.place == :standing_limit)
  }
}
