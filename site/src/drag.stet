// A drag of a side's slider, from press to release. Each move resizes the room at once, and the
// whole drag is one step of Undo. If it turns out to be a scroll, the side and her typing are put
// back.
import ./history
import ./job
import ./rules/plan { Plan }
import ./rules/room { Side, Span }

// This is none until a slider moves.
var plan_before: Plan? = none

// Each slider has one of these. A draft is what she has typed in that side's field, and not
// entered.
pub helper gesture(side: Side, on.replace_draft: Text?) {
  var draft_before: Text? = none

  pub fn press(pointer: PointerEvent, draft: Text?) {
    end()
    is_mouse = not (pointer.touch or pointer.pen)
    @draft_before = if is_mouse { none } else { draft }

    // A mouse only leaves a field after the slider has jumped, which would split the drag in two.
    if is_mouse {
      for any_side in Side.all { Window.report_change("field-{any_side.name}") }
    }
  }

  // A finger on the slider leaves the focus in the field, so what she typed there is still waiting.
  pub fn move_to(span: Span) {
    if give_way_to_scroll.running { return }
    on.replace_draft(none)
    before = job.slide(side, span)
    if @plan_before is none { @plan_before = before }
  }

  // A slider jumps to a finger at once, before the browser knows whether she means to scroll.
  pub action give_way_to_scroll() {
    restart if running

    on.replace_draft(@draft_before.take())
    if @plan_before is some(before) { job.slide(side, before.room.span(side)) }
    end()

    // In a slanting scroll, the browser goes on moving the slider until she lifts her finger.
    await Window.wait_for(["touchend", "touchcancel", "pointerdown"])
  }
}

// A drag ends when she lets go, or just before any other change or an Undo, so the steps are in
// order.
pub fn end() {
  if @plan_before.take() is some(before) { history.record(before, job.plan) }
}

// Once the sheet has been replaced from elsewhere, there's nothing to go back to.
pub fn forget() { @plan_before = none }
