// The fields of the fixture that's selected.
import icons { Icon }
import ../editor
import ../rules/arranging { rehung, turned }
import ../rules/fixture { Fixture, Kind, highest_level, lowest_level }
import ../rules/grid { Compass, Point, rect_at }
import ./measure { Fields, Measure, NameField }
import ./toolbar { KindIcon }

pub view Inspector() {
  <section id="inspector" class="inspector" aria-label="Selection" tabindex="-1">
    if editor.selected is some(fixture) {
      <Heading fixture={fixture}/>
      <Details key={fixture.id} fixture={fixture}/>
    } else {
      <p class="hint">
        <Icon name={icons.move}/>
        "Drag a drain on the plan to reshape the floor. Select a drain, door or pool to fix its height."
      </p>
    }
  </section>
}

view Heading(fixture: Fixture) {
  <header>
    <h2><KindIcon kind={fixture.kind}/>{fixture.kind.title}</h2>
    if fixture.kind is not :round_drain | :door {
      <button
        class="ghost small"
        on.click={editor.alter(fixture.id, it => turned(it, editor.plan.room))}
      >
        <Icon name={icons.rotate_cw}/>"Turn"
      </button>
    }
    <button class="ghost small" on.click={editor.remove_selected()}>
      <Icon name={icons.trash_2}/>"Remove"
    </button>
  </header>
}

table level_label(kind: Kind) -> Str {
  :round_drain or :channel => "Grate height"
  :door                    => "Door height"
  else                     => "Edge height"
}

type Dimension = from_west | from_north | width | depth

// Changes one measurement of its place or size, and leaves the rest.
fn reshape(id: u32, dimension: Dimension, steps: Int) {
  editor.alter(id, fixture => {
    (corner, width, depth) = (fixture.rect.corner(), fixture.rect.width(), fixture.rect.depth())
    rect = try match dimension {
      :from_west => rect_at(Point { ..corner, x: steps }, width, depth)
      :from_north => rect_at(Point { ..corner, y: steps }, width, depth)
      :width => rect_at(corner, steps, depth)
      :depth => rect_at(corner, width, steps)
    }

    Fixture { ..fixture, rect }
  })
}

view Details(fixture: Fixture) {
  <Fields>
    <NameField
      label="Name"
      name={fixture.name}
      on.enter={editor.alter(fixture.id, it => Fixture { ..it, name: value })}
    />
    if fixture.has_level() {
      <Measure
        label={level_label(fixture.kind)}
        unit={:millimetres}
        amount={fixture.level}
        low={lowest_level}
        high={highest_level}
        on.enter={editor.alter(fixture.id, it => Fixture { ..it, level: value })}
      />
    }
    if fixture.kind == :door {
      <label>
        <span>"Wall"</span>
        <select
          value={fixture.rect.wall()}
          on.change={editor.alter(fixture.id, it => rehung(it, value, editor.plan.room))}
        >
          for wall in Compass.all { <option value={wall.name}>{wall.title}</option> }
        </select>
      </label>
    }
    <Place fixture={fixture}/>
  </Fields>
  if fixture.kind == :door {
    <label>
      <input
        type="checkbox"
        checked={fixture.is_flush}
        on.change={editor.alter(fixture.id, it => Fixture { ..it, is_flush: checked })}
      />
      "Keep the floor flush, even if water collects"
    </label>
  }
}

view Place(fixture: Fixture) {
  live room = editor.plan.room
  live (corner, width, depth) = (fixture.rect.corner(), fixture.rect.width(), fixture.rect.depth())
  live is_door = fixture.kind == :door

  if not @is_door or @width > 0 {
    <Measure
      label="From west"
      unit={:metres}
      amount={@corner.x}
      low={0}
      high={@room.width}
      on.enter={reshape(fixture.id, :from_west, value)}
    />
  }
  if not @is_door or @depth > 0 {
    <Measure
      label="From north"
      unit={:metres}
      amount={@corner.y}
      low={0}
      high={@room.depth}
      on.enter={reshape(fixture.id, :from_north, value)}
    />
  }
  if @width > 0 {
    <Measure
      label={if fixture.kind == :channel { "Length" } else { "Width" }}
      unit={:metres}
      amount={@width}
      low={1}
      high={@room.width}
      on.enter={reshape(fixture.id, :width, value)}
    />
  }
  if @depth > 0 {
    <Measure
      label={depth_label(fixture.kind)}
      unit={:metres}
      amount={@depth}
      low={1}
      high={@room.depth}
      on.enter={reshape(fixture.id, :depth, value)}
    />
  }
}

// What its size from north to south is called. For a pool, "Depth" would mean something else.
table depth_label(kind: Kind) -> Str {
  :door => "Width"
  else  => "Length"
}
