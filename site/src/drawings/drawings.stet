import extra/zoomable { Zoomable }
import ../rules/kit { Setup }
import ../rules/room { Room }
import ../rules/units { Units }
import ./floor_plan { FloorPlan }
import ./side_view { SideView }
import ./viewfinder { Viewfinder }

pub view Drawings(setup: Setup, room: Room, units: Units) {
  <div class="drawings">
    <figure class="plan">
      <figcaption>"Floor plan, to scale"</figcaption>
      <Zoomable label="Floor plan"><FloorPlan setup={setup} room={room} units={units}/></Zoomable>
    </figure>
    <figure>
      <figcaption>"Camera view"</figcaption>
      <Viewfinder setup={setup} room={room}/>
    </figure>
    <figure>
      <figcaption>"From the side"</figcaption>
      <SideView setup={setup} room={room}/>
    </figure>
  </div>
}
