// The fields for the plan as a whole.
import ../editor
import ../rules/grid { Room, longest_side, shortest_side }
import ../rules/plan { Slope, Slopes, steepest_slope }
import ./measure { Fields, Measure }

// Each end of the range pushes the other along, so that they can be entered in either order.
fn set_least(least: Slope) {
  editor.change((edit plan) => plan.slopes = Slopes { least, most: max(plan.slopes.most, least) })
}

fn set_most(most: Slope) {
  editor.change((edit plan) => plan.slopes = Slopes { least: min(plan.slopes.least, most), most })
}

fn resize(room: Room) { editor.change((edit plan) => plan.resize(room)) }

pub view RoomSettings() {
  live slopes = editor.plan.slopes
  live room = editor.plan.room

  <section aria-label="Slopes and room" style.--field-width="8.5rem">
    <Fields>
      <Measure
        label="Least slope"
        unit={:slope}
        amount={@slopes.least}
        low={1}
        high={steepest_slope}
        on.enter={set_least(value)}
      />
      <Measure
        label="Steepest slope"
        unit={:slope}
        amount={@slopes.most}
        low={1}
        high={steepest_slope}
        on.enter={set_most(value)}
      />
      <Measure
        label="Room width"
        unit={:metres}
        amount={@room.width}
        low={shortest_side}
        high={longest_side}
        on.enter={resize(Room { ..@room, width: value })}
      />
      <Measure
        label="Room depth"
        unit={:metres}
        amount={@room.depth}
        low={shortest_side}
        high={longest_side}
        on.enter={resize(Room { ..@room, depth: value })}
      />
    </Fields>
  </section>
}
