// The sizes that the drawings share, and the symbols for people and kit seen from above. A symbol
// is life size in centimetres, with its tape mark at 0, 0.
import ../rules/layout { Layout, headroom, stand_reach }
import ../rules/room { Room }
import ../rules/setup { Pose }

const group_spacing = 54

// How far each sitter is from the centre line. The one in the middle is last, to be drawn in front.
pub fn places_across(pose: Pose) -> List<Int> {
  if pose == :group { [-group_spacing, group_spacing, 0] } else { [0] }
}

pub fn outermost_place(pose: Pose) -> Int {
  if pose == :group { group_spacing } else { 0 }
}

pub fn head_top(pose: Pose) -> Int {
  if pose == :seated { 130 } else { 176 }
}

// The paper goes as high as the picture needs, unless the ceiling stops it.
pub fn paper_top(layout: Layout, room: Room) -> Int {
  min(layout.crossbar_height, room.height - headroom)
}

pub view Stand(is_wrong: Bool) {
  <circle class="footprint" class.wrong={is_wrong} r={stand_reach}/>
  <path class="legs" d="M0 0V28M0 0L-24 -14M0 0L24 -14"/>
}

pub view Sitter(is_seated: Bool) {
  if is_seated {
    <rect class="stool" x="-20" y="-20" width="40" height="40" rx="8"/>
    <path class="knees" d="M4 -9L28 -8M4 9L28 8"/>
  }
  <ellipse class="sitter-body" rx="12" ry="23"/>
  <circle class="face" cx="3" r="8.5"/>
  <circle class="hair" r="9"/>
}

pub view Photographer() {
  <path class="arms" d="M38 -19L20 -19L6 -6M38 19L20 19L6 6"/>
  <ellipse class="photographer-body" cx="38" rx="12" ry="23"/>
  <circle class="face" cx="25" r="8.5"/>
  <circle class="hair" cx="28" r="9"/>
  <path class="camera" d="M-3 -9H6V9H-3V4.5H-15V-4.5H-3Z"/>
}
