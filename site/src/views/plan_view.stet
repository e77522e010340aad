// The plan that the tiler works on.
import ../drawing/frame { frame_for }
import ../editor
import ./fixture_picture { Label, Shape, in_drawing_order }
import ./floor_picture { Ground, Walls }

pub view PlanView() {
  live frame = frame_for(editor.plan.room)
  live fixtures = in_drawing_order(editor.plan.fixtures)

  <svg
    id="plan"
    viewBox={@frame.view_box()}
    style.--unit="{@frame.unit}px"
    role="group"
    aria-label="Floor plan"
  >
    <Ground frame={@frame}/>
    <Walls frame={@frame}/>
    for fixture in @fixtures { <Shape fixture={fixture} frame={@frame}/> }
    for fixture in @fixtures { <Label fixture={fixture} frame={@frame}/> }
  </svg>
}
