// The room and the choices together, and every way in which they can be changed.
import json { Json }
import ./choices { Choices, Option, Part, option_in }
import ./kit { Kit, KitChange, sample_kit }
import ./needs { is_owned, really_fits }
import ./room { Room, Side, Span }
import ./search { best_setup, conflicts, objections, some_setup_fits }
import ./setup { Setup }

pub data Plan { room: Room, choices: Choices, kit: Kit = sample_kit }
pub Plan is Json

pub type Change =
  | resize(Side, Span)
  | turn
  | choose(Option)
  | reopen(Part)
  | accept_suggestions
  | clear_choices
  | edit_kit(KitChange)
  | adopt(Plan)

// The drawings and the sheet all show this setup, which has the page's suggestion for each part
// that's still open.
pub fn Plan.shown_setup(self) -> Setup {
  claim @choices.allow(result)
  claim result.camera == @kit.camera
  claim (is_owned(result, @kit) and really_fits(result, @room))
    == some_setup_fits(@choices, @room, @kit)

  best_setup(@choices, @room, @kit)
}

// Whether the photographer, in making this change, has asked for that part to be different.
spec fn asks_to_change(change: Change, part: Part) -> Bool {
  match change {
    :resize(_, _) | :turn | :accept_suggestions | :edit_kit(_) => false
    :choose(option) => option.part() == part
    :reopen(opened) => opened == part
    :clear_choices | :adopt(_) => true
  }
}

pub fn Plan.apply(edit self, change: Change) {
  claim never panics

  // A choice stays as she made it, even when it no longer fits.
  claim every part: Part {
    if (old @choices).get(part) is some(chosen) and not asks_to_change(change, part) {
      @choices.get(part) == chosen
    }
  }

  // An open part stays open until she fills it.
  claim every part: Part {
    if (old @choices).get(part) is none and not asks_to_change(change, part) {
      @choices.get(part) is none or change is :accept_suggestions
    }
  }

  // The room changes just as she asked, and never to make a choice fit.
  claim @room == match change {
    :resize(:length, length) => Room { ..old @room, length }
    :resize(:width, width) => Room { ..old @room, width }
    :resize(:height, height) => Room { ..old @room, height }
    :turn => Room { ..old @room, length: old @room.width, width: old @room.length }
    :adopt(other) => other.room
    :choose(_) | :reopen(_) | :accept_suggestions | :clear_choices | :edit_kit(_) => old @room
  }

  // So does the kit.
  claim @kit == match change {
    :edit_kit(wanted) => edited(old @kit, wanted)
    :adopt(other) => other.kit
    else => old @kit
  }

  // An option can be chosen exactly when it's available, and otherwise nothing happens.
  claim if change is :choose(option) {
    wanted = Plan { ..old self, choices: (old @choices).choosing(option) }
    self == if some_setup_fits(wanted.choices, wanted.room, @kit) { wanted } else { old self }
  }

  // Accepting the suggestions takes the setup that was shown, unless that doesn't fit.
  claim if change is :accept_suggestions {
    shown = (old self).shown_setup()
    if is_owned(shown, @kit) and really_fits(shown, @room) {
      every part: Part { @choices.get(part) == option_in(shown, part) }
    } else {
      self == old self
    }
  }

  claim if change is :reopen(part) { @choices.get(part) is none }
  claim if change is :clear_choices {
    every part: Part { @choices.get(part) is none }
  }

  claim if change is :adopt(other) { self == other }

  match change {
    :resize(side, span) => @room = @room.resized(side, span)
    :turn => @room = @room.turned()
    :choose(option) => if objections(option, @choices, @room, @kit).is_empty() {
      @choices = @choices.choosing(option)
    }
    :reopen(part) => @choices = @choices.without(part)
    :accept_suggestions => if conflicts(@choices, @room, @kit).is_empty() {
      @choices = Choices.of(@shown_setup())
    }
    :clear_choices => @choices = Choices {}
    :edit_kit(wanted) => @kit.apply(wanted)
    :adopt(other) => self = other
  }
}

// A claim can't call a function that edits, so it calls this.
fn edited(take kit: Kit, change: KitChange) -> Kit {
  kit.apply(change)
  kit
}

pub type Status = draft | ready | conflict

pub fn Plan.status(self) -> Status {
  claim never panics

  spec can_fit = some_setup_fits(@choices, @room, @kit)
  spec is_complete = every part: Part { @choices.get(part) is not none }
  claim (result == :conflict) == not can_fit
  claim (result == :ready) == (can_fit and is_complete)

  // She's never told to tape a sheet that doesn't fit, or that has anything she didn't choose.
  claim if result == :ready {
    really_fits(@shown_setup(), @room) and Choices.of(@shown_setup()) == @choices
  }

  // A sheet that needs anything outside her kit is always marked as a conflict.
  claim result == :conflict or is_owned(@shown_setup(), @kit)

  // Whatever the kit, she can stand up in a room that isn't marked as a conflict.
  claim result == :conflict or @room.height >= 190

  if not conflicts(@choices, @room, @kit).is_empty() { return :conflict }
  if Part.all.any(part => @choices.get(part) is none) { :draft } else { :ready }
}
