import icons { Icon }
import ../job
import ../prose { Prose }
import ../rules/length_entry { read_side }
import ../rules/room { Side }
import ../wording
import ./side_slider { SideSlider }

pub view RoomForm() {
  <section aria-labelledby="room-heading">
    <header>
      <h2 id="room-heading">"The room"</h2>
      <button class="ghost small" on.click={job.turn()}>
        <Icon name={icons.rotate_cw_square}/>"Use the other wall"
      </button>
    </header>
    <div class="sides">
      for side in Side.all { <SideField side={side}/> }
    </div>
    if job.status == :conflict {
      <small class="danger">
        "The setup doesn't fit. " <a href="#verdict">"See the ways out"</a>
      </small>
    } else {
      <small class="muted">"Length runs from the backdrop wall to the wall behind you."</small>
    }
  </section>
}

view SideField(side: Side) {
  live span = job.plan.room.span(side)
  live written = job.shown_in.length(@span)
  live complaint = delayed_complaint(@written)
  var draft: Text? = none

  // Feet are shown rounded, so typing what's already there may change the room, though the browser
  // reports no change.
  fn enter() {
    typed = @draft.take() else return
    entered = read_side(typed, job.shown_in) catch mistake {
      @complaint.show(wording.side_mistake(mistake, @span, job.shown_in))
      return
    }

    @complaint.clear()
    job.resize(side, entered)
  }

  <div class="side">
    <label>
      {side.label}
      <input
        id="field-{side.name}"
        autocomplete="off"
        aria-describedby="mistake-{side.name}"
        value={@draft else @written}
        on.input={@draft = value}
        on.change={enter()}
        on.keydown.enter={enter()}
        on.blur={enter()}
      />
    </label>
    <SideSlider side={side} draft={edit @draft}/>
    <small id="mistake-{side.name}" class="danger mistake" role="alert">
      <Prose text={@complaint.text}/>
    </small>
  </div>
}

// A complaint moves all that's below it. If she left the field by pressing something, that has to
// stay where it is until she lets go. The complaint goes once the side is `written` differently.
helper delayed_complaint(written: Str) {
  pub var text = ""

  pub action show(words: Text) {
    restart if running

    if not Window.find(":active", "id").is_empty() {
      await Window.wait_for(["mouseup", "pointercancel", "keyup"])
    }

    @text = words
  }

  pub fn clear() { @text = "" }

  task forget {
    restart on written

    show.stop()
    clear()
  }
}
