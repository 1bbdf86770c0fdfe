// The room from the side, which shows how the view meets the ceiling. The unit is the centimetre.
import ../rules/layout { Layout, paper_margin, standing_height, standing_space }
import ../rules/room { Room }
import ../rules/setup { Setup }
import ./symbols { head_top, paper_top }

const border = 8

pub view SideView(setup: Setup, layout: Layout, room: Room) {
  lens_height = setup.framing.lens_height
  length = max(room.length, layout.standing_limit)
  height = max(room.height, max(layout.crossbar_height, standing_height))
  view_top = layout.crossbar_height - paper_margin

  <svg
    class="side-view"
    viewBox="{-border} {-height - border} {length + 2 * border} {height + 2 * border}"
    role="img"
    aria-label="The room from the side"
  >
    // Inside this group, y is the height above the floor.
    <g transform="scale(1 -1)">
      <rect class="outline" width={room.length} height={room.height}/>
      // The inner picture cuts the view off at the floor.
      <svg width={length} height={height}>
        <polygon
          class="view"
          class.too-high={layout.ceiling_for_paper() > room.height}
          points="{layout.camera},{lens_height} {layout.backdrop},{view_top} {layout.backdrop},{2 * lens_height - view_top}"
        />
      </svg>
      <path
        class="hanging-paper"
        d="M{layout.backdrop} {paper_top(layout, room)}V3H{layout.paper_edge else layout.backdrop}"
      />
      if room.height < standing_height {
        <rect class="cramped" x={layout.camera} width={standing_space} height={standing_height}/>
      }
      <g class="sitter-figure" transform="translate({layout.sitter} 0)">
        <Figure eye_height={head_top(setup.framing.pose) - 12}/>
      </g>
      <g class="photographer-figure" transform="translate({layout.camera + 32} 0) scale(-1 1)">
        <Figure eye_height={lens_height}/>
        <rect x="16" y={lens_height - 7} width="22" height="14"/>
      </g>
    </g>
  </svg>
}

// Someone who faces right, and bends their knees as far as their eye height needs.
view Figure(eye_height: Int) {
  hip = eye_height - 70
  bend = min(40, 94 - hip)

  <circle cy={eye_height} r="12"/>
  <path d="M0 {eye_height - 24}L{-bend / 4} {hip}L{bend * 3 / 4} 48L{bend / 2} 9"/>
}
