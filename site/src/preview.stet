// The drawings above the sheet.
import extra/zoomable { Zoomable }
import ./drawings/floor_plan { FloorPlan }
import ./job

pub view Preview() {
  <section class="preview" aria-label="Drawings">
    <figure class="plan">
      <figcaption>"Floor plan, to scale"</figcaption>
      <Zoomable label="Floor plan">
        <FloorPlan setup={job.setup} room={job.current.room} units={job.shown_in}/>
      </Zoomable>
    </figure>
  </section>
}
