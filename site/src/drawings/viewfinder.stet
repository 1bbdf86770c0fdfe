// What the camera sees. The unit is a centimetre at the sitter, and 0, 0 is the picture's middle.
import ../rules/layout { Layout }
import ../rules/room { Room }
import ../rules/setup { Gap, Pose, Setup }
import ./symbols { head_top, paper_top, places_across }

// The shadow is an impression, since the page doesn't know where the lights are.
table shadow_opacity(gap: Gap) -> F64 {
  :cm50            => 0.5
  :cm75            => 0.38
  :cm100           => 0.27
  :cm150           => 0.14
  :cm200 or :cm250 => 0.0
}

pub view Viewfinder(setup: Setup, layout: Layout, room: Room) {
  framing = setup.framing
  magnification = F64(layout.shooting_distance()) / F64(setup.lens.focal_length)
  width = F64(setup.sensor_width()) / 10.0 * magnification
  height = F64(setup.sensor_height()) / 10.0 * magnification

  <svg
    class="viewfinder"
    viewBox="{-width / 2.0} {-height / 2.0} {width} {height}"
    role="img"
    aria-label="What the camera sees"
  >
    <Paper setup={setup} layout={layout} room={room}/>
    <g transform="translate(0 {framing.lens_height - head_top(framing.pose)})">
      <Shadow gap={setup.gap} pose={framing.pose}/>
      <People pose={framing.pose}/>
    </g>
  </svg>
}

// The paper is behind the sitter, and so looks smaller than it is.
view Paper(setup: Setup, layout: Layout, room: Room) {
  distance = F64(layout.shooting_distance())
  far = distance / F64(layout.camera - layout.backdrop)
  (half, floor) = (F64(setup.backdrop.width) / 2.0, F64(setup.framing.lens_height))
  drop = F64(paper_top(layout, room))

  <g class="seen-paper" class.unlit={setup.gap == :cm250}>
    <rect x={-half * far} y={(floor - drop) * far} width={2.0 * half * far} height={drop * far}/>
    if layout.paper_edge is some(edge) {
      near = distance / F64(layout.camera - edge)
      <path d="M{-half * far} {floor * far}H{half * far}L{half * near} {floor * near}H{-half * near}Z"/>
    }
  </g>
}

view Shadow(gap: Gap, pose: Pose) {
  <filter id="soften-{gap.depth}" x="-100%" y="-30%" width="300%" height="160%">
    <feGaussianBlur in="SourceAlpha" stdDeviation={F64(gap.depth - 40) / 18.0}/>
  </filter>
  <g
    filter="url(#soften-{gap.depth})"
    opacity={shadow_opacity(gap)}
    transform="translate({gap.depth / 8} {gap.depth / 20})"
  >
    <People pose={pose}/>
  </g>
}

view People(pose: Pose) {
  for offset in places_across(pose) {
    <g class.on-left={offset < 0} class.on-right={offset > 0} transform="translate({offset} 0)">
      <Person/>
    </g>
  }
}

// The top of the head is at 0, 0.
view Person() {
  <path
    class="hair"
    d="M0 0C8 0 11 6 11 13C11 19 13 23 11 27H-11C-13 23 -11 19 -11 13C-11 6 -8 0 0 0Z"
  />
  <path class="trousers" d="M-17 84H17L13 170H3L0 102L-3 170H-13Z"/>
  <path class="shoes" d="M3 169H13Q18 173 17 176H3ZM-3 169H-13Q-18 173 -17 176H-3Z"/>
  <path
    class="skin"
    d="M19 86H25Q26 97 21 97Q18 95 19 86ZM-19 86H-25Q-26 97 -21 97Q-18 95 -19 86Z"
  />
  <path
    class="jacket"
    d="M-5 27L-17 32Q-22 34 -23 42L-26 88H-18V92H18V88H26L23 42Q22 34 17 32L5 27Z"
  />
  <path class="shirt" d="M-5.5 27H5.5L7 31L0 56L-7 31Z"/>
  <path
    class="seam"
    d="M-6 28L-11 37L-8 39L-10 42L0 60L10 42L8 39L11 37L6 28M0 60V92M-16 47L-18 88M16 47L18 88"
  />
  <path class="skin" d="M-3.6 20H3.6L4.2 28Q3 33 0 34Q-3 33 -4.2 28Z"/>
  <path class="shade" d="M-3.7 21H3.7V24Q0 28 -3.7 24Z"/>
  <ellipse class="skin" cy="13.5" rx="7.8" ry="10.3"/>
  <path class="hair" d="M-8.4 13Q-9 2 0 2Q9 2 8.4 13Q6.5 9 3.5 6Q-2 10 -7 10Z"/>
  <path class="features" d="M-3.1 13.3v0.7M3.1 13.3v0.7"/>
  <path class="shirt" d="M-2.8 18.4H2.8Q0 22 -2.8 18.4Z"/>
}
