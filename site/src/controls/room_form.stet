import icons { Icon }
import ../drag
import ../job
import ../prose { Prose }
import ../rules/length_entry { read_side }
import ../rules/room { Side, Span, span_step, stepped }
import ../wording

pub view RoomForm() {
  <section aria-labelledby="room-heading">
    <header>
      <h2 id="room-heading">"The room"</h2>
      <button class="ghost small" on.click={job.turn()}>
        <Icon name={icons.rotate_cw_square}/>"Use the other wall"
      </button>
    </header>
    <div class="sides">
      for side in Side.all { <SideField side={side}/> }
    </div>
    if job.status == :conflict {
      <small class="danger">
        "The setup doesn't fit. " <a href="#verdict">"See the ways out"</a>
      </small>
    } else {
      <small class="muted">"Length runs from the backdrop wall to the wall behind you."</small>
    }
  </section>
}

view SideField(side: Side) {
  live span = job.plan.room.span(side)
  live written = job.shown_in.length(@span)
  var draft: Text? = none
  live gesture = drag.gesture(side, on.replace_draft: @draft = value)
  var mistake: Text? = none

  task forget_mistake {
    restart on @written

    complain.stop()
    @mistake = none
  }

  // A mistake moves all that's below it. If she left the field by pressing something, that has to
  // stay where it is until she lets go.
  action complain(text: Text) {
    restart if running

    if not Window.find(":active", "id").is_empty() {
      await Window.wait_for(["mouseup", "pointercancel", "keyup"])
    }

    @mistake = text
  }

  // Feet are shown rounded, so typing what's already there may change the room, though the browser
  // reports no change.
  fn enter() {
    typed = @draft.take() else return
    entered = read_side(typed, job.shown_in) catch mistake {
      complain(wording.side_mistake(mistake, @span, job.shown_in))
      return
    }

    @mistake = none
    job.resize(side, entered)
  }

  // The browser would step from the thumb, which stops short of a side that's off the scale.
  fn step_by(press: KeyEvent) {
    tenth_of_scale: i8 = if side == :height { 6 } else { 17 }
    steps: i8 = match press.key {
      "ArrowRight" | "ArrowUp" => 1
      "ArrowLeft" | "ArrowDown" => -1
      "PageUp" => tenth_of_scale
      "PageDown" => -tenth_of_scale
      else => return
    }

    press.prevent_default()
    job.resize(side, stepped(@span, steps))
  }

  <div class="side">
    <label>
      {side.label}
      <input
        id="field-{side.name}"
        autocomplete="off"
        aria-describedby="mistake-{side.name}"
        value={@draft else @written}
        on.input={@draft = value}
        on.change={enter()}
        on.keydown.enter={enter()}
        on.blur={enter()}
      />
    </label>
    // A slider reports no change after a drag that ends where it began, though the room may have
    // changed.
    <input
      type="range"
      aria-label="{side.label} slider"
      aria-valuetext={@written}
      min="150"
      max={if side == :height { 450 } else { 1000 }}
      step={span_step}
      value={@span}
      on.keydown={step_by(event)}
      on.pointerdown={@gesture.press(event, @draft)}
      on.input={@gesture.move_to(value)}
      on.change={drag.end()}
      on.pointerup={drag.end()}
      on.pointercancel={@gesture.give_way_to_scroll()}
    />
    <small id="mistake-{side.name}" class="danger mistake" role="alert">
      <Prose text={@mistake else ""}/>
    </small>
  </div>
}
