// The setting-out sheet, which is printed and taken on site.
import fields
import icons { Icon }
import extra/data_table
import ../drawing/frame { frame_for }
import ../drawing/tags { spot_heights }
import ../editor
import ../rules/fixture { Fixture }
import ../rules/marks { walls_of }
import ../rules/units { to_mm }
import ../words { Tenths, area_text, metres, percent }
import ./finding_marks { FindingMarks }
import ./fixture_picture { Label, Shape, in_drawing_order }
import ./floor_picture { Ground, Walls }
import ./printed_survey { PrintedSurvey }
import ./results { FindingList }
import ./settings { JobSettings }
import ./wall_marks { WallMarks }

pub view Sheet() {
  live plan = editor.plan
  live walls = walls_of(editor.floor)
  live lowest = min(@walls.flat_map(it => it.slab).min() else 0, 0)
  live highest = editor.floor.height_range().1

  <div class="desk">
    <div class="controls">
      <JobSettings/>
      <button class="primary" on.click={Window.print()}><Icon name={icons.printer}/>"Print"</button>
    </div>
    <article class="sheet">
      <header>
        <h2>{@plan.name}</h2>
        <p>
          "{metres(@plan.room.width)} by {metres(@plan.room.depth)}, with slopes from "
          "{percent(@plan.slopes.least)} to {percent(@plan.slopes.most)}. "
          "Heights are in millimetres above zero, to the top of the tile. North is up."
        </p>
      </header>
      <SheetPlan/>
      <Quantities/>
      <FindingList can_edit={false}/>
      <FixedHeights/>
      <PrintedSurvey/>
      <section>
        <h2>"Marks on the walls"</h2>
        <p>
          "Strike a level line round the room, {@plan.job.line_mm} mm above zero, and measure down "
          "from it in millimetres, to the top of the tile or of the mortar. "
          "Distances are from the room's west or north wall, on blocks too. "
          "Snap a straight line from each mark to the next. The bed's depth is after any cuts."
        </p>
        <div class="walls">
          for i, wall in @walls key i {
            <WallMarks wall={wall} job={@plan.job} lowest={@lowest} highest={@highest}/>
          }
        </div>
      </section>
    </article>
  </div>
}

view SheetPlan() {
  live frame = frame_for(editor.plan.room)
  live fixtures = in_drawing_order(editor.plan.fixtures)

  <svg
    class="plan"
    viewBox={@frame.view_box()}
    style.--unit="{@frame.unit}px"
    role="img"
    aria-label="The floor, with its height at each metre"
  >
    <Ground frame={@frame} shows_arrows={false}/>
    <Walls frame={@frame}/>
    for fixture in @fixtures { <Shape fixture={fixture} frame={@frame}/> }
    for fixture in @fixtures { <Label fixture={fixture} frame={@frame}/> }
    for i, (point, height) in spot_heights(editor.floor, @frame) key i {
      <g class="spot" transform="translate({point.x} {point.y}) scale({@frame.unit})">
        <path d="M-.45 0h.9M0 -.45v.9"/>
        <text x="0.4" y="-0.4" font-size="1.35">"{to_mm(height)}"</text>
      </g>
    }
    <FindingMarks frame={@frame}/>
  </svg>
}

view Quantities() {
  live (mortar, job) = (editor.mortar, editor.plan.job)

  <dl class="stats quantities">
    <div>
      <dt>"Floor"</dt><dd>{area_text(editor.areas.whole())}</dd><dd>"without pools or blocks"</dd>
    </div>
    <div>
      <dt>"Mortar"</dt>
      <dd>"{@mortar.litres.with_commas()} litres"</dd>
      <dd>
        "{to_mm(@mortar.thinnest)} to {to_mm(@mortar.thickest)} mm deep, under {@job.tile_mm} mm of tile"
      </dd>
    </div>
    <div>
      <dt>"To order"</dt>
      <dd>{@mortar.bags.with_noun("bag", "bags")}</dd>
      <dd>"of {@job.bag_litres} litres, with {@job.spare_percent}% spare"</dd>
    </div>
  </dl>
}

data Fixed {
  id: u32,
  name: Text,
  from_west: Text,
  from_north: Text,
  height: Text,
  to_tile: Int,
  area: Text,
}

Fixed is fields.Fields

fn span_text(from: Int, to: Int) -> Text {
  if from == to { metres(from) } else { "{Tenths.units(from)} to {metres(to)}" }
}

fn fixed_row(fixture: Fixture) -> Fixed {
  Fixed {
    id: fixture.id,
    name: fixture.name,
    from_west: span_text(fixture.rect.left, fixture.rect.right),
    from_north: span_text(fixture.rect.top, fixture.rect.bottom),
    height: "+{fixture.level}",
    to_tile: editor.plan.job.line_mm - fixture.level,
    area: editor.areas.by_drain.get(fixture.id).map(it => area_text(it)) else "",
  }
}

view FixedHeights() {
  live rows = editor.plan.fixtures.filter(it => it.has_level()).map(it => fixed_row(it))
  live columns = [
    data_table.column("name", "Name", sortable: false),
    data_table.column("from_west", "From west wall", sortable: false, width: 110),
    data_table.column("from_north", "From north wall", sortable: false, width: 110),
    data_table.column("height", "Height", sortable: false, width: 70, numeric: true),
    data_table.column("to_tile", "Below line", sortable: false, width: 90, numeric: true),
    data_table.column("area", "Drains", sortable: false, width: 90, numeric: true),
  ]
  live table = data_table.table(@rows, row => "{row.id}", @columns, is_paged: false)

  <section class="fixed">
    <h2>"Fixed heights"</h2>
    <data_table.Table
      table={@table}
      label="Fixed heights"
      empty="There are no drains, doors or pools."
    />
  </section>
}
