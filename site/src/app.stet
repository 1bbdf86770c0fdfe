import widgets/dialog
import widgets/shortcuts
import widgets/toasts
import widgets/tooltips
import ./controls/options { OptionGroup }
import ./controls/room_form { RoomForm }
import ./controls/toolbar { Toolbar }
import ./controls/verdict { Verdict }
import ./controls/why_not { WhyNot }
import ./drawings/drawings { Drawings }
import ./job
import ./rules/choices { Part }
import ./sheet/setup_sheet { SetupSheet }

const commands = [
  shortcuts.Command { id: job.Direction.back, label: "Undo", keys: "mod+z" },
  shortcuts.Command { id: job.Direction.forward, label: "Redo", keys: "mod+shift+z" },
]

view Page() {
  var listener = shortcuts.Listener()

  <div
    class="app"
    on.keydown={if @listener.press(event, commands) is some(direction) { job.travel(direction) }}
  >
    <header class="masthead">
      <hgroup>
        <h1>"Portrait Room Setup Sheet"</h1>
        <p>
          "Enter the room and choose in any order. Press a striped option to see why it won't fit."
        </p>
      </hgroup>
      <Toolbar/>
    </header>
    <main>
      <div class="controls">
        <RoomForm/>
        for part in Part.all { <OptionGroup part={part}/> }
        <a class="button primary to-plan" href="#drawings">"See the plan and the tape marks"</a>
      </div>
      <div class="desk">
        <section id="drawings" class="board" aria-label="Drawings">
          <Drawings setup={job.setup} room={job.current.room} units={job.shown_in}/>
        </section>
        <Verdict/>
        <SetupSheet/>
      </div>
    </main>
    <WhyNot/>
    <dialog.ConfirmDialog/>
    <toasts.ToastList/>
    <tooltips.Tooltips/>
  </div>
}
