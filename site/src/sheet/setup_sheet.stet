import ../job
import ../prose { Prose }
import ../rules/choices { Part, option_in }
import ../rules/fit { Problem, Reason }
import ../rules/layout
import ../rules/plan { Status }
import ../rules/room { Side }
import ../rules/search
import ../wording
import ./mark_table { MarkTable }

table stamp(status: Status) -> Str {
  :draft    => "Draft"
  :ready    => "Ready to tape"
  :conflict => "Does not fit. Do not tape"
}

table clearance(reason: Reason) -> Str {
  :short_room      => "Behind you"
  :narrow_room     => "Across the room"
  :low_ceiling     => "Overhead"
  :narrow_backdrop => "Across the paper"
  :too_close       => "Camera to sitter"
}

pub view SetupSheet() {
  <article class="sheet light sheet-{job.status.name}" aria-labelledby="sheet-heading">
    <header>
      <hgroup><p>"Portrait room"</p><h2 id="sheet-heading">"Setup sheet"</h2></hgroup>
      <strong class="stamp" role="status">{stamp(job.status)}</strong>
    </header>
    <label>
      "Job"
      <input
        maxlength="80"
        placeholder="Client, room and date"
        value={job.title}
        on.input={job.rename(value)}
      />
    </label>
    <h3>"1. Room and kit"</h3>
    <RoomAndKit/>
    <h3>"2. Tape marks, measured from the backdrop wall"</h3>
    <MarkTable/>
    <h3>"3. Line and heights"</h3>
    <LineAndHeights/>
    <h3>"4. Clearances"</h3>
    <Clearances/>
    <Allowances/>
  </article>
}

view Entry(label: Str, children: view()) {
  <div><dt>{label}</dt><dd>children()</dd></div>
}

view RoomAndKit() {
  <dl id="room-entries">
    for side in Side.all {
      <Entry label="Room {side.name}">{job.shown_in.length(job.plan.room.span(side))}</Entry>
    }
    <Entry label="Camera">{job.setup.camera.label}</Entry>
    <Entry label="Camera held">
      if job.setup.framing.is_upright() { "Upright" } else { "Landscape" }
    </Entry>
  </dl>
  <dl id="kit-entries">
    for part in Part.all {
      <Entry label={part.label}>
        {wording.name(option_in(job.setup, part), job.shown_in)}
        if part == :lens and job.plan.kit.zoom_for(job.setup.lens) is some(zoom) {
          <Prose text=", on the {wording.lens_name(zoom)}"/>
        }
        if job.plan.choices.get(part) is none { <small>" (not yet chosen)"</small> }
      </Entry>
    }
  </dl>

  // A printout has no verdict, and its clearances may all be fine.
  for absent in search.missing(job.plan.choices, job.plan.kit) key absent.part() {
    <p class="danger absent"><Prose text="{wording.absence(absent, job.shown_in)}."/></p>
  }
}

view LineAndHeights() {
  units = job.shown_in

  <dl id="height-entries">
    <Entry label="Centre line, from a side wall">{units.length(job.plan.room.centre_line())}</Entry>
    <Entry label="Lens height, held level">{units.length(job.setup.framing.lens_height)}</Entry>
    <Entry label="Crossbar height, at least">{units.length(job.layout.crossbar_height)}</Entry>
  </dl>
}

view Clearances() {
  <dl id="clearances">
    for reason in Reason.all {
      spare = fit.spare_with(job.layout, job.setup, job.plan.room, reason)
      <Entry label={clearance(reason)}>
        if spare >= 0 {
          "{job.shown_in.spare(spare)} spare"
        } else {
          <span class="danger">
            {wording.complaint(Problem { reason, shortfall: -spare }, job.shown_in)}
          </span>
        }
      </Entry>
    }
  </dl>
}

view Allowances() {
  units = job.shown_in
  words = "What's spare is on top of "
    + "{units.at_least(layout.standing_space)} to stand in, "
    + "{units.at_least(layout.stand_reach)} round each stand, "
    + "a ceiling of {units.at_least(layout.standing_height)} to stand under "
    + "(or {units.at_least(layout.headroom)} above the crossbar, if that's higher), "
    + "{units.at_least(layout.paper_margin)} of paper past each edge of the picture, and "
    + "{units.at_least(layout.closest_distance)} between the camera and the sitter."

  <p class="allowances"><Prose text={words}/></p>
}
