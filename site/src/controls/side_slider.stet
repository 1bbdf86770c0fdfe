// The slider under a side's field. drag.stet has what a mouse or a finger does with it.
import ../drag
import ../job
import ../rules/room { Side, Span, span_step, stepped }

// The scale covers the usual rooms, in centimetres. The keys and the field can go past its ends.
const scale_start = 150

table scale_end(side: Side) -> Span {
  :length or :width => 1000
  :height           => 450
}

// Page Up and Page Down move by a tenth of the scale.
fn steps_per_page(side: Side) -> i8 { i8((scale_end(side) - scale_start) / 10 / span_step) }

// `draft` is what she has typed in the side's field, which a drag replaces.
pub view SideSlider(side: Side, edit draft: Text?) {
  live span = job.plan.room.span(side)
  live gesture = drag.gesture(side, on.replace_draft: @draft = value)

  // The browser would step from the thumb, which stops short of a side that's off the scale.
  fn step_by(press: KeyEvent) {
    steps: i8 = match press.key {
      "ArrowRight" | "ArrowUp" => 1
      "ArrowLeft" | "ArrowDown" => -1
      "PageUp" => steps_per_page(side)
      "PageDown" => -steps_per_page(side)
      else => return
    }

    press.prevent_default()
    job.resize(side, stepped(@span, steps))
  }

  // There's no change event after a drag that ends where it began, though the room may have
  // changed.
  <input
    type="range"
    aria-label="{side.label} slider"
    aria-valuetext={job.shown_in.length(@span)}
    min={scale_start}
    max={scale_end(side)}
    step={span_step}
    value={@span}
    on.keydown={step_by(event)}
    on.pointerdown={@gesture.press(event, @draft)}
    on.input={@gesture.move_to(value)}
    on.change={drag.end()}
    on.pointerup={drag.end()}
    on.pointercancel={@gesture.give_way_to_scroll()}
  />
}
