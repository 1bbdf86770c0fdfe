// The room from above, with the backdrop wall on the left.
import ../rules/fit { Reason }
import ../rules/layout { Layout, stand_reach, standing_space }
import ../rules/marks { tape_marks }
import ../rules/room { Room }
import ../rules/setup { Pose, Setup }
import ../rules/units { Units }
import ./scale { Scale, plan_height, plan_width }
import ./symbols
import ./tape_measure { TapeMeasure }

const wall_thickness = 7.0

pub view FloorPlan(setup: Setup, layout: Layout, room: Room, units: Units) {
  live troubles = Reason.all.filter(reason => fit.spare_with(layout, setup, room, reason) < 0)
  live length = max(room.length, layout.standing_limit)
  live width = max(room.width, max(layout.view_width, setup.backdrop.width + 2 * stand_reach))
  live scale = Scale(@length, @width, room.width)

  <svg
    class="floor-plan"
    viewBox="0 0 {plan_width} {plan_height}"
    preserveAspectRatio="xMidYMin"
    role="img"
    aria-label="Floor plan, to scale"
  >
    <Walls room={room} scale={@scale} units={units}/>
    // Inside this group the unit is the centimetre, and y is measured from the centre line.
    <g
      class="floor-kit"
      transform="translate({@scale.x(0)} {@scale.y(room.centre_line())}) scale({@scale.factor})"
    >
      <line class="centre-line" x2={room.length}/>
      <Paper layout={layout} width={setup.backdrop.width} troubles={@troubles}/>
      <FieldOfView
        layout={layout}
        is_wrong={@troubles.has(:narrow_backdrop) or @troubles.has(:too_close)}
      />
      <People layout={layout} pose={setup.framing.pose} troubles={@troubles}/>
    </g>
    <TapeMeasure
      marks={tape_marks(layout)}
      length={@length}
      outermost={room.centre_line() + symbols.outermost_place(setup.framing.pose)}
      scale={@scale}
      units={units}
    />
  </svg>
}

view Walls(room: Room, scale: Scale, units: Units) {
  (x, y) = (scale.x(0), scale.y(0))
  (width, height) = (scale.size(room.length), scale.size(room.width))

  // Over a very short room, a phone's larger label moves along to clear the backdrop wall's.
  phone_shift = max(0.0, 60.0 - width / 2.0)

  <rect
    class="walls"
    x={x - wall_thickness}
    y={y - wall_thickness}
    width={width + 2.0 * wall_thickness}
    height={height + 2.0 * wall_thickness}
  />
  <rect class="floor" x={x} y={y} width={width} height={height}/>
  <text class="wall-label" x={x + width / 2.0} y={y - 16.0} style.--phone-shift="{phone_shift}px">
    {units.length(room.length)}
  </text>
  <text class="wall-label" transform="translate({x - 16.0} {y + height / 2.0}) rotate(-90)">
    "Backdrop wall, {units.length(room.width)}"
  </text>
}

view Paper(layout: Layout, width: Int, troubles: [Reason]) {
  if layout.paper_edge is some(edge) {
    <rect
      class="sweep"
      x={layout.backdrop}
      y={-width / 2}
      width={edge - layout.backdrop}
      height={width}
    />
  }
  for side in [-1, 1] {
    <g transform="translate({layout.backdrop} {side * width / 2}) scale(1 {side})">
      <symbols.Stand is_wrong={troubles.has(:narrow_room)}/>
    </g>
  }
  <rect class="paper" x={layout.backdrop - 6} y={-width / 2} width="6" height={width}/>
}

view FieldOfView(layout: Layout, is_wrong: Bool) {
  half = F64(layout.view_width) / 2.0

  <polygon
    class="field-of-view"
    class.wrong={is_wrong}
    points="{layout.camera},0 {layout.backdrop},{-half} {layout.backdrop},{half}"
  />
}

view People(layout: Layout, pose: Pose, troubles: [Reason]) {
  <rect
    class="standing-space"
    class.wrong={troubles.has(:short_room)}
    x={layout.camera}
    y={-standing_space / 2}
    width={layout.standing_limit - layout.camera}
    height={standing_space}
  />
  for offset in symbols.places_across(pose) {
    <g class="sitter" transform="translate({layout.sitter} {offset})">
      <symbols.Sitter is_seated={pose == :seated}/>
    </g>
  }
  <g class="photographer" transform="translate({layout.camera} 0)"><symbols.Photographer/></g>
}
