// All that a browser or a link keeps, and every way in which it can be updated.
import json { Json }
import ./choices { Choices }
import ./plan { Change, Plan }
import ./room { Room }
import ./units { Units }

pub const storage_key = "job"

pub const sample_room = Room { length: 520, width: 340, height: 260 }

pub data Job { plan: Plan, units: Units = :metric, title: Text = "" }

// A link is kept too, so it has to say which version wrote it.
pub Job is Json { is_saved = true }

pub const blank = Job { plan: Plan { room: sample_room, choices: Choices {} } }

// `seen` is the plan that was on her screen. Another tab may have saved a newer one meanwhile.
pub type Update =
  | change(change: Change, seen: Plan)
  | show_in(Units)
  | rename(Text)
  | open(Job)
  | open_if_blank(Job)

// Returns the plan as it was before.
pub fn Job.update(edit self, update: Update) -> Plan {
  claim result == old @plan
  claim self == match update {
    :change(:adopt(_) | :accept_suggestions, seen) if seen != old @plan => old self
    :change(change, _) => Job { ..old self, plan: changed(old @plan, change) }
    :show_in(units) => Job { ..old self, units }
    :rename(text) => Job { ..old self, title: text }
    :open(other) => other
    :open_if_blank(other) => if old self == blank { other } else { old self }
  }

  before = copy @plan
  match update {
    :change(change, seen) => {
      // An offer, an Undo or a suggestion is only good for the plan that it was made from.
      is_stale = seen != before and change is :adopt(_) | :accept_suggestions
      if not is_stale { @plan.apply(change) }
    }
    :show_in(units) => @units = units
    :rename(text) => @title = text
    :open(other) => self = other
    :open_if_blank(other) => if self == blank { self = other }
  }

  before
}

// A claim can't call a function that edits, so it calls this.
fn changed(take plan: Plan, change: Change) -> Plan {
  plan.apply(change)
  plan
}
