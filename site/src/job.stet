// The state of the page, which is kept in the browser, and what follows from it.
import json { Json }
import storage
import widgets/toasts
import ./rules/choices { Choices }
import ./rules/plan { Change, Plan }
import ./rules/room { Room }
import ./rules/search
import ./rules/units { Units }

const sample = Plan { room: Room { length: 520, width: 340, height: 260 }, choices: Choices {} }

pub data Job { plan: Plan, units: Units = :metric, title: Text = "" }
pub Job is Json

live saved = storage.slot("job", Job { plan: sample }, on.outside_change: notice_other_tab())

pub live current = @saved.value.plan
pub live shown_in = @saved.value.units
pub live title = @saved.value.title

// The drawings and the sheet all show this setup, which has the page's suggestion for each part
// that's still open.
pub live setup = search.best_setup(@current.choices, @current.room)
pub live status = @current.status()

pub fn apply(change: Change) { @saved.change(it => it.plan.apply(change)) }

pub fn show_in(wanted: Units) { @saved.change(it => it.units = wanted) }

pub fn rename(text: Str) { @saved.change(it => it.title = text) }

// One notice covers a burst of changes, such as typing.
action notice_other_tab() {
  skip if running

  toasts.show("This sheet was changed in another tab.", duration: 10s)
  await sleep(10s)
}
