// The fields for the plan as a whole.
import ../editor
import ../rules/grid { Room, longest_side, shortest_side }
import ../rules/plan {
  Job, Slope, Slopes, deepest_least_bed, highest_line, largest_bag, lowest_line, most_spare,
  steepest_slope, thickest_tile,
}
import ./measure { Fields, Measure, NameField }

// Each end of the range pushes the other along, so that they can be entered in either order.
fn set_least(least: Slope) {
  editor.change((edit plan) => plan.slopes = Slopes { least, most: max(plan.slopes.most, least) })
}

fn set_most(most: Slope) {
  editor.change((edit plan) => plan.slopes = Slopes { least: min(plan.slopes.least, most), most })
}

fn resize(room: Room) { editor.change((edit plan) => plan.resize(room)) }

pub view RoomSettings() {
  live slopes = editor.plan.slopes
  live room = editor.plan.room

  <section aria-label="Slopes and room" style.--field-width="8.5rem">
    <Fields>
      <Measure
        label="Least slope"
        unit={:slope}
        amount={@slopes.least}
        low={1}
        high={steepest_slope}
        on.enter={set_least(value)}
      />
      <Measure
        label="Steepest slope"
        unit={:slope}
        amount={@slopes.most}
        low={1}
        high={steepest_slope}
        on.enter={set_most(value)}
      />
      <Measure
        label="Room width"
        unit={:metres}
        amount={@room.width}
        low={shortest_side}
        high={longest_side}
        on.enter={resize(Room { ..@room, width: value })}
      />
      <Measure
        label="Room depth"
        unit={:metres}
        amount={@room.depth}
        low={shortest_side}
        high={longest_side}
        on.enter={resize(Room { ..@room, depth: value })}
      />
    </Fields>
  </section>
}

fn set_job(job: Job) { editor.change((edit plan) => plan.job = job) }

pub view JobSettings() {
  live job = editor.plan.job

  <Fields>
    <NameField
      label="Title"
      name={editor.plan.name}
      on.enter={editor.change((edit plan) => plan.name = value)}
    />
    <Measure
      label="Tile and adhesive"
      unit={:millimetres}
      amount={@job.tile_mm}
      low={0}
      high={thickest_tile}
      on.enter={set_job(Job { ..@job, tile_mm: value })}
    />
    <LevelLine/>
    <Measure
      label="One bag makes"
      unit={:litres}
      amount={@job.bag_litres}
      low={1}
      high={largest_bag}
      on.enter={set_job(Job { ..@job, bag_litres: value })}
    />
    <Measure
      label="Spare mortar"
      unit={:percent}
      amount={@job.spare_percent}
      low={0}
      high={most_spare}
      on.enter={set_job(Job { ..@job, spare_percent: value })}
    />
  </Fields>
}

view LevelLine() {
  <Measure
    label="Level line"
    unit={:millimetres}
    amount={editor.plan.job.line_mm}
    low={lowest_line}
    high={highest_line}
    on.enter={set_job(Job { ..editor.plan.job, line_mm: value })}
  />
}

pub view BedSettings() {
  live job = editor.plan.job

  <div class="bed-settings">
    <Fields>
      <LevelLine/>
      <Measure
        label="Least bed"
        unit={:millimetres}
        amount={@job.least_bed_mm}
        low={0}
        high={deepest_least_bed}
        on.enter={set_job(Job { ..@job, least_bed_mm: value })}
      />
    </Fields>
    <label>
      <input
        type="checkbox"
        role="switch"
        checked={@job.is_slab_cut}
        on.change={set_job(Job { ..@job, is_slab_cut: checked })}
      />
      "Cut the slab instead of raising the floor"
    </label>
  </div>
}
