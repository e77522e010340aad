// The fields of the fixture that's selected.
import icons { Icon }
import ../editor
import ../rules/arranging { rehung, turned }
import ../rules/fixture { Fixture, Kind, highest_level, lowest_level }
import ../rules/grid { Compass, Point, rect_at }
import ../rules/plan { Refusal }
import ./measure { Fields, Measure, NameField }
import ./toolbar { KindIcon }

pub view Inspector() {
  <section class="inspector" aria-label="Selection" tabindex="-1">
    if editor.selected is some(fixture) {
      <Heading fixture={fixture}/>
      <Details key={fixture.id} fixture={fixture}/>
    } else {
      <p class="hint">
        <Icon name={icons.move}/>
        "Drag a drain on the plan to reshape the floor. Select a drain, door or pool to fix its height."
      </p>
    }
  </section>
}

view Heading(fixture: Fixture) {
  <header>
    <h2><KindIcon kind={fixture.kind}/>{fixture.kind.title}</h2>
    if fixture.kind is not :round_drain | :door {
      <button class="ghost small" on.click={turn(fixture)}>
        <Icon name={icons.rotate_cw}/>"Turn"
      </button>
    }
    <button class="ghost small" on.click={editor.remove_selected()}>
      <Icon name={icons.trash_2}/>"Remove"
    </button>
  </header>
}

table level_label(kind: Kind) -> Str {
  :round_drain or :channel => "Grate height"
  :door                    => "Door height"
  else                     => "Edge height"
}

// Gives it a new place and size, or says why it can't have them.
fn reshape(fixture: Fixture, corner: Point, width: Int, depth: Int) {
  editor.change((edit plan) => {
    rect = rect_at(corner, width, depth) else fail Refusal.out_of_place(fixture.name)
    plan.put(Fixture { ..fixture, rect })
  })
}

fn turn(fixture: Fixture) {
  editor.change(
    (edit plan) => plan.put(turned(fixture, plan.room) else fail Refusal.out_of_place(fixture.name))
  )
}

fn rehang(door: Fixture, wall: Compass) {
  editor.change(
    (edit plan) => plan.put(rehung(door, wall, plan.room) else fail Refusal.out_of_place(door.name))
  )
}

view Details(fixture: Fixture) {
  <Fields>
    <NameField
      label="Name"
      name={fixture.name}
      on.enter={editor.put(Fixture { ..fixture, name: value })}
    />
    if fixture.has_level() {
      <Measure
        label={level_label(fixture.kind)}
        unit={:millimetres}
        amount={fixture.level}
        low={lowest_level}
        high={highest_level}
        on.enter={editor.put(Fixture { ..fixture, level: value })}
      />
    }
    if fixture.kind == :door {
      <label>
        <span>"Wall"</span>
        <select value={fixture.rect.wall()} on.change={rehang(fixture, value)}>
          for wall in Compass.all { <option value={wall.name}>{wall.title}</option> }
        </select>
      </label>
    }
    <Place fixture={fixture}/>
  </Fields>
  if fixture.kind == :door {
    <label>
      <input
        type="checkbox"
        checked={fixture.is_flush}
        on.change={editor.put(Fixture { ..fixture, is_flush: checked })}
      />
      "Keep the floor flush, even if water collects"
    </label>
  }
}

view Place(fixture: Fixture) {
  live room = editor.plan.room
  live (corner, width, depth) = (fixture.rect.corner(), fixture.rect.width(), fixture.rect.depth())
  live is_door = fixture.kind == :door

  if not @is_door or @width > 0 {
    <Measure
      label="From west"
      unit={:metres}
      amount={@corner.x}
      low={0}
      high={@room.width}
      on.enter={reshape(fixture, Point { ..@corner, x: value }, @width, @depth)}
    />
  }
  if not @is_door or @depth > 0 {
    <Measure
      label="From north"
      unit={:metres}
      amount={@corner.y}
      low={0}
      high={@room.depth}
      on.enter={reshape(fixture, Point { ..@corner, y: value }, @width, @depth)}
    />
  }
  if @width > 0 {
    <Measure
      label={if fixture.kind == :channel { "Length" } else { "Width" }}
      unit={:metres}
      amount={@width}
      low={1}
      high={@room.width}
      on.enter={reshape(fixture, @corner, value, @depth)}
    />
  }
  if @depth > 0 {
    <Measure
      label={depth_label(fixture.kind)}
      unit={:metres}
      amount={@depth}
      low={1}
      high={@room.depth}
      on.enter={reshape(fixture, @corner, @width, value)}
    />
  }
}

// What its size from north to south is called. For a pool, "Depth" would mean something else.
table depth_label(kind: Kind) -> Str {
  :door => "Width"
  else  => "Length"
}
