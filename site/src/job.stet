// The state of the page, which is kept in the browser, and what follows from it.
import json { Json }
import storage
import extra/undo
import widgets/toasts
import ./rules/choices { Choices }
import ./rules/plan { Change, Plan }
import ./rules/room { Room, Side, Span }
import ./rules/units { Units }

const sample = Plan { room: Room { length: 520, width: 340, height: 260 }, choices: Choices {} }

pub data Job { plan: Plan, units: Units = :metric, title: Text = "" }
pub Job is Json

live saved = storage.slot("job", Job { plan: sample }, on.outside_change: follow_other_tab())

pub live whole = @saved.value
pub live is_untouched = @saved.found is none
pub live current = @saved.value.plan
pub live shown_in = @saved.value.units
pub live title = @saved.value.title

pub live setup = @current.shown_setup()
pub live status = @current.status()

pub var history = undo.History<Plan>.new()
var is_sliding = false

pub fn apply(change: Change) {
  before = copy @current
  @saved.change(it => it.plan.apply(change))
  if @current != before { @history.record(before) }
  @is_sliding = false
}

// A whole drag of a slider is one step to undo.
pub fn slide(side: Side, span: Span) {
  if @is_sliding {
    @saved.change(it => it.plan.apply(:resize(side, span)))
  } else if span != @current.room.span(side) {
    apply(:resize(side, span))
    @is_sliding = true
  }
}

pub fn stop_sliding() { @is_sliding = false }

pub type Direction = back | forward

pub fn travel(direction: Direction) {
  var restored = copy @current
  match direction {
    :back => @history.undo(edit restored)
    :forward => @history.redo(edit restored)
  }

  @saved.change(it => it.plan = copy restored)
  @is_sliding = false
}

pub fn show_in(wanted: Units) { @saved.change(it => it.units = wanted) }

pub fn rename(text: Str) { @saved.change(it => it.title = text) }

pub fn open(other: Job) {
  @saved.set(other)
  @history.clear()
}

// Undo would otherwise erase what the other tab did.
fn follow_other_tab() {
  @history.clear()
  notice_other_tab()
}

// One notice covers a burst of changes, such as typing.
action notice_other_tab() {
  skip if running

  toasts.show("This sheet was changed in another tab.", duration: 10s)
  await sleep(10s)
}
