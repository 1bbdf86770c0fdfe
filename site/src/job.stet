// The state of the page, and what follows from it.
import ./rules/choices { Choices }
import ./rules/plan { Change, Plan }
import ./rules/room { Room }
import ./rules/search
import ./rules/units { Units }

const sample_room = Room { length: 520, width: 340, height: 260 }

pub var current = Plan { room: sample_room, choices: Choices {} }
pub var shown_in = Units.metric

// The drawings and the sheet all show this setup, which has the page's suggestion for each part
// that's still open.
pub live setup = search.best_setup(@current.choices, @current.room)
pub live status = @current.status()

pub fn apply(change: Change) { @current.apply(change) }

pub fn show_in(wanted: Units) { @shown_in = wanted }
