import ../job
import ../rules/choices { Choices }
import ../rules/units { Units }

pub view Toolbar() {
  <div class="row">
    <div class="segmented" role="group" aria-label="Units">
      for units in Units.all {
        <button aria-pressed={job.shown_in == units} on.click={job.show_in(units)}>
          {units.label}
        </button>
      }
    </div>
    <button
      class="ghost"
      disabled={job.current.choices == Choices {}}
      on.click={job.apply(:clear_choices)}
    >
      "Clear choices"
    </button>
  </div>
}
