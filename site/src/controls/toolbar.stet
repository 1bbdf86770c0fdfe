import icons { Icon }
import ../history
import ../job
import ../links
import ../rules/choices { Choices }
import ../rules/units { Units }

pub view Toolbar() {
  <div class="row toolbar">
    <button
      class="ghost icon"
      aria-label="Undo"
      data-tip="Undo"
      disabled={not history.can_undo}
      on.click={job.travel(:back)}
    >
      <Icon name={icons.undo_2}/>
    </button>
    <button
      class="ghost icon"
      aria-label="Redo"
      data-tip="Redo"
      disabled={not history.can_redo}
      on.click={job.travel(:forward)}
    >
      <Icon name={icons.redo_2}/>
    </button>
    <div class="segmented" role="group" aria-label="Units">
      for units in Units.all {
        <button aria-pressed={job.shown_in == units} on.click={job.show_in(units)}>
          {units.label}
        </button>
      }
    </div>
    <button class="ghost" disabled={job.plan.choices == Choices {}} on.click={job.clear_choices()}>
      "Clear choices"
    </button>
    <button on.click={links.copy_link()}><Icon name={icons.link}/><span>"Copy link"</span></button>
    <button on.click={Window.print()}><Icon name={icons.printer}/><span>"Print"</span></button>
  </div>
}
