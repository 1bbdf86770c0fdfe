import widgets/toasts
import ./controls/options { OptionGroup }
import ./controls/room_form { RoomForm }
import ./controls/toolbar { Toolbar }
import ./controls/verdict { Verdict }
import ./controls/why_not { WhyNot }
import ./drawings/drawings { Drawings }
import ./job
import ./rules/choices { Part }
import ./sheet/setup_sheet { SetupSheet }

view Page() {
  <div class="app">
    <header class="masthead">
      <hgroup>
        <h1>"Portrait Room Setup Sheet"</h1>
        <p>"Enter the room, choose in any order, and get the marks to tape on the floor."</p>
      </hgroup>
      <Toolbar/>
    </header>
    <main>
      <div class="controls">
        <RoomForm/>
        for part in Part.all { <OptionGroup part={part}/> }
      </div>
      <div class="desk">
        <section class="board" aria-label="Drawings">
          <Drawings setup={job.setup} room={job.current.room} units={job.shown_in}/>
        </section>
        <Verdict/>
        <SetupSheet/>
      </div>
    </main>
    <WhyNot/>
    <toasts.ToastList/>
  </div>
}
