// The list of tape marks, which the floor plan and the sheet both show.
import ./layout { Layout }

pub table Place  | label: Str {
  backdrop       | "Backdrop"
  paper_edge     | "Paper's edge"
  sitter         | "Sitter"
  camera         | "Camera"
  standing_limit | "Keep clear"
}

// `at` is the distance from the backdrop wall, and `previous` is that of the mark before.
pub data Mark { key place: Place, letter: Text, at: Int, previous: Int }

fn distance_to(place: Place, layout: Layout) -> Int? {
  match place {
    :backdrop => layout.backdrop
    :paper_edge => layout.paper_edge
    :sitter => layout.sitter
    :camera => layout.camera
    :standing_limit => layout.standing_limit
  }
}

// The marks are lettered in the order that she meets them, walking out from the backdrop wall.
pub fn tape_marks(layout: Layout) -> List<Mark> {
  claim every mark in result { distance_to(mark.place, layout) == mark.at }

  stops = Place.all.filter_map(place => (place, try distance_to(place, layout)))
  var found = List<Mark>()
  for index, (place, at) in stops.sorted_by(stop => stop.1) {
    found.push(Mark {
      place,
      letter: "ABCDE"[index..index + 1],
      at,
      previous: found.last()?.at else 0,
    })
  }

  found
}
