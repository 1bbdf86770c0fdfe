import widgets/dialog
import widgets/shortcuts
import widgets/toasts
import widgets/tooltips
import ./controls/kit_form { KitForm }
import ./controls/options { OptionGroup }
import ./controls/room_form { RoomForm }
import ./controls/toolbar { Toolbar }
import ./controls/verdict { Verdict }
import ./controls/why_not { WhyNot }
import ./drag
import ./drawings/drawings { Drawings }
import ./history { Direction }
import ./job
import ./links
import ./rules/choices { Part }
import ./sheet/setup_sheet { SetupSheet }

// The page never silently changes a choice. These claims cover every handler and task, even one
// that's added later. First, all that's saved goes through one function.
claim never uses Storage.set except [job.save]

claim never uses job.save except [
  job.apply,
  job.slide,
  job.travel,
  job.show_in,
  job.rename,
  job.open,
  job.open_if_blank,
]

claim never uses job.apply except [
  job.resize,
  job.turn,
  job.choose,
  job.reopen,
  job.accept_suggestions,
  job.clear_choices,
  job.take_offer,
  job.edit_kit,
]

// Each change can only come from the control that's for it.
claim never uses job.resize except [room_form.SideField]
claim never uses job.slide except [room_form.SideField]
claim never uses job.turn except [RoomForm]
claim never uses job.choose except [options.OptionTile]
claim never uses job.reopen except [OptionGroup]
claim never uses job.accept_suggestions except [verdict.Draft]
claim never uses job.clear_choices except [Toolbar]
claim never uses job.take_offer except [verdict.Conflict, why_not.Explanation]
claim never uses job.edit_kit except [KitForm]
claim never uses job.travel except [Toolbar, follow_shortcut]
claim never uses job.open except [links.open_link]
claim never uses job.open_if_blank except [links.open_link]

// Undo's steps only change along with the plan.
claim never uses history.record except [job.apply, drag.end]
claim never uses history.step except [job.travel]
claim never uses history.clear except [job.forget_history]

// A link only replaces her sheet once she has agreed.
claim before job.save(update) {
  if update is :open(_) { dialog.confirm returned true }
}

// She may not be looking, so only good news goes away by itself.
claim before toasts.show(_, kind, duration) { kind == :success or duration == 0s }
claim before toasts.show_with_button(_, _, kind, duration) { kind == :success or duration == 0s }

const commands = [
  shortcuts.Command { id: Direction.back, label: "Undo", keys: "mod+z" },
  shortcuts.Command { id: Direction.forward, label: "Redo", keys: "mod+shift+z" },
]

var listener = shortcuts.Listener()

fn follow_shortcut(key: KeyEvent) {
  if @listener.press(key, commands) is some(direction) { job.travel(direction) }
}

view Page() {
  <div class="app" on.keydown={follow_shortcut(event)}>
    <header class="masthead">
      <hgroup>
        <h1>"Portrait Room Setup Sheet"</h1>
        <p>
          "Enter the room and choose in any order. Press a striped option to see why it won't fit."
        </p>
      </hgroup>
      <Toolbar/>
    </header>
    <main>
      <div class="controls">
        <RoomForm/>
        <KitForm/>
        for part in Part.all { <OptionGroup part={part}/> }
        <a class="button primary to-plan" href="#drawings">"See the plan and the tape marks"</a>
      </div>
      <div class="desk">
        <section id="drawings" class="board" aria-label="Drawings">
          <Drawings
            setup={job.setup}
            layout={job.layout}
            room={job.plan.room}
            units={job.shown_in}
          />
        </section>
        <Verdict/>
        <SetupSheet/>
      </div>
    </main>
    <WhyNot/>
    <dialog.ConfirmDialog/>
    <toasts.ToastList/>
    <tooltips.Tooltips/>
  </div>
}
