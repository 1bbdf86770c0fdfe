// The tape measure under the floor plan, which is hooked on the backdrop wall.
import ../rules/marks { Mark }
import ../rules/units { Units }
import ./scale { Scale, spread }

const tape_top = 386.0
const tape_bottom = 404.0
const label_top = 420.0
const label_width = 100.0
const number_width = 24.0

// A phone shows the plan at under half size, so there the labels are larger, and take two rows. The
// style sheets choose between the two layouts, so that a phone's printout is like any other.
const phone_tape_bottom = 418.0
const phone_label_top = 442.0
const phone_row_height = 70.0
const phone_label_width = 220.0
const phone_number_width = 56.0

// The tape is numbered in metres or in feet.
table centimetres_per_number(units: Units) -> F64 {
  :metric   => 100.0
  :imperial => 30.48
}

table ticks_per_number(units: Units) -> Int {
  :metric   => 10
  :imperial => 4
}

// The strips of tape go in a row beside the sitters, of whom the last is `outermost` centimetres
// across the room.
pub view TapeMeasure(marks: [Mark], length: Int, outermost: Int, scale: Scale, units: Units) {
  live xs = marks.map(mark => scale.x(mark.at))
  live label_xs = spread(@xs, label_width)
  live phone_xs = spread(@xs, phone_label_width, rows: 2)

  <Tape length={length} scale={scale} units={units}/>
  for index, mark in marks {
    (x, label_x) = (@xs[index], @label_xs[index])
    (phone_x, phone_top) = (@phone_xs[index], phone_label_top + F64(index % 2) * phone_row_height)
    <g class="mark mark-{mark.place.name}">
      <line x1={x} y1={scale.y(outermost + 25)} x2={x} y2={tape_top}/>
      <rect
        class="floor-tape"
        x={x - 2.5}
        y={scale.y(outermost + 36)}
        width="5"
        height={scale.size(24)}
      />
      <path class="leader" d="M{x} {tape_top}V{tape_bottom + 3.0}L{label_x} {label_top}"/>
      <path
        class="phone-leader"
        d="M{x} {phone_tape_bottom}v5L{phone_x} {phone_label_top}V{phone_top}"
      />
      <g class="mark-label" style.--phone-shift="{phone_x - label_x}px {phone_top - label_top}px">
        <text class="reading" x={label_x} y={label_top + 17.0}>{units.length(mark.at)}</text>
        <text class="place" x={label_x} y={label_top + 35.0}>
          "{mark.letter} · {mark.place.label}"
        </text>
      </g>
    </g>
  }
}

view Tape(length: Int, scale: Scale, units: Units) {
  spacing = centimetres_per_number(units) * scale.factor

  // In a very long room, numbers and ticks are left out until the rest can be read.
  stride = (number_width / spacing).ceil().to_int_clamped(1, 100)
  phone_stride = stride * (phone_number_width / spacing / F64(stride)).ceil().to_int_clamped(1, 100)
  divisions = if stride == 1 { ticks_per_number(units) } else { 1 }
  tick_count = (scale.size(length) / spacing * F64(divisions)).to_int_clamped(0, 1000)

  <rect
    class="tape"
    x={scale.x(0)}
    y={tape_top}
    width={scale.size(length)}
    height={tape_bottom - tape_top}
  />
  for tick in 1..=tick_count {
    x = scale.x(0) + F64(tick) * spacing / F64(divisions)
    is_numbered = tick % (divisions * stride) == 0
    <path class="tick" d="M{x} {tape_top}v{if is_numbered { 15 } else { 4 }}"/>
    if is_numbered {
      is_crowded = tick % (divisions * phone_stride) != 0
      <text class="tape-number" class.crowded={is_crowded} x={x} dx="-2" y={tape_bottom - 3.0}>
        "{tick / divisions}"
      </text>
    }
  }
}
