import extra/zoomable { Zoomable }
import ../rules/layout { Layout }
import ../rules/room { Room }
import ../rules/setup { Setup }
import ../rules/units { Units }
import ./floor_plan { FloorPlan }
import ./side_view { SideView }
import ./viewfinder { Viewfinder }

pub view Drawings(setup: Setup, layout: Layout, room: Room, units: Units) {
  <div class="drawings">
    <figure class="plan">
      <figcaption>"Floor plan, to scale"</figcaption>
      <Zoomable label="Floor plan">
        <FloorPlan setup={setup} layout={layout} room={room} units={units}/>
      </Zoomable>
    </figure>
    <figure>
      <figcaption>"Camera view"</figcaption>
      <Viewfinder setup={setup} layout={layout} room={room}/>
    </figure>
    <figure>
      <figcaption>"From the side"</figcaption>
      <SideView setup={setup} layout={layout} room={room}/>
    </figure>
  </div>
}
