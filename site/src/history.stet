// The steps of Undo and Redo. Each is a whole plan, so none has the units or the job's name.
import extra/undo
import ./rules/plan { Plan }

pub type Direction = back | forward

var steps = undo.History<Plan>.new()

pub live can_undo = @steps.can_undo()
pub live can_redo = @steps.can_redo()

// Only a real change is a step.
pub fn record(before: Plan, after: Plan) {
  if before != after { @steps.record(before) }
}

// Returns the plan that's one step from this one, or the same plan if there's no such step.
pub fn step(direction: Direction, take plan: Plan) -> Plan {
  match direction {
    :back => @steps.undo(edit plan)
    :forward => @steps.redo(edit plan)
  }

  plan
}

pub fn clear() { @steps.clear() }
