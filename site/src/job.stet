// The state of the page, which is kept in the browser, and what follows from it.
import storage
import ./drag
import ./earlier_storage
import ./history { Direction }
import ./rules/choices { Option, Part }
import ./rules/kit { KitChange, Refusal }
import ./rules/plan { Change, Plan }
import ./rules/room { Side, Span }
import ./rules/round_marks { sheet_layout }
import ./rules/saved_job { Job, Update, blank, storage_key }
import ./rules/units { Units }
import ./warnings

// Only the area :unsent outlasts a crash of the browser.
live saved = storage.slot(
  storage_key,
  earlier_storage.found else blank,
  area: :unsent,
  on.outside_change: follow_outside_change(),
)

pub live whole_job = @saved.value
pub live plan = @saved.value.plan
pub live shown_in = @saved.value.units
pub live title = @saved.value.title

pub live setup = @plan.shown_setup()
pub live status = @plan.status()

// The sheet and the drawings above it all take their figures from this.
pub live layout = sheet_layout(@setup, @plan.room, @status)

fn forget_history() {
  history.clear()
  drag.forget()
}

// Nothing else writes to storage. The claims in app.stet say so, and say who may call each of the
// functions below.
fn save(update: Update) -> ignorable Plan { @saved.change(it => it.update(update)) }

// Returns the plan as it was before.
fn apply(change: Change) -> ignorable Plan {
  drag.end()
  before = save(:change(change, seen: @plan))
  history.record(before, @plan)
  before
}

// Each kind of change has its own function, so that a claim can keep it to its own control.
pub fn resize(side: Side, span: Span) { apply(:resize(side, span)) }
pub fn turn() { apply(:turn) }
pub fn choose(option: Option) { apply(:choose(option)) }
pub fn reopen(part: Part) { apply(:reopen(part)) }
pub fn accept_suggestions() { apply(:accept_suggestions) }
pub fn clear_choices() { apply(:clear_choices) }
pub fn take_offer(way: Plan) { apply(:adopt(way)) }

// A refusal goes by the kit that's saved, which may be newer than the one that this tab shows.
pub fn edit_kit(change: KitChange) -> Refusal? { apply(:edit_kit(change)).kit.refusal(change) }

// Unlike `resize`, this is no step of Undo by itself. It returns the plan as it was before.
pub fn slide(side: Side, span: Span) -> ignorable Plan {
  save(:change(:resize(side, span), seen: @plan))
}

pub fn travel(direction: Direction) {
  drag.end()
  restored = history.step(direction, @plan)
  save(:change(:adopt(restored), seen: @plan))
}

pub fn show_in(wanted: Units) { save(:show_in(wanted)) }

pub fn rename(text: Str) { save(:rename(text)) }

pub fn open(other: Job) {
  save(:open(other))
  forget_history()
}

// This goes by what's saved, which may be newer than what this tab shows.
pub fn open_if_blank(other: Job) {
  before = save(:open_if_blank(other))
  if @plan != before { forget_history() }
}

// The sample stands in for a sheet that can't be read.
task report_unreadable {
  run while @saved.is_unreadable or earlier_storage.is_unreadable

  warnings.show("The saved sheet couldn't be read, so this is a new one.")
}

// Undo would otherwise erase what another tab did.
fn follow_outside_change() {
  forget_history()
  warnings.show("This sheet was changed in another tab, or recovered after a crash.")
}
