// What the plan comes to: its totals, what's wrong with it, and the area that feeds each drain.
import fields
import icons { Icon }
import extra/data_table
import ../advice { Advice, advice_on }
import ../drawing/frame { hue_of }
import ../editor
import ../rules/units { to_mm }
import ../words { area_text }
import ./raise_button { RaiseButton }
import ./search_button { SearchButton }

pub view Totals() {
  live mortar = editor.mortar

  <section aria-label="Totals">
    <dl class="totals">
      <div><dt>"Floor"</dt><dd>{area_text(editor.areas.whole())}</dd></div>
      <div><dt>"Mortar"</dt><dd>"{@mortar.litres.with_commas()} litres"</dd></div>
      <div>
        <dt>"Bed depth"</dt><dd>"{to_mm(@mortar.thinnest)}–{to_mm(@mortar.thickest)} mm"</dd>
      </div>
    </dl>
  </section>
}

pub view FindingList(can_edit: Bool = true) {
  live count = editor.findings.size

  <section>
    <h2 role="status" class.sound={@count == 0}>
      if editor.areas.whole() == 0 {
        "There's no floor left to lay"
      } else if @count == 0 {
        <Icon name={icons.circle_check}/>
        "It all drains, with no steep ground or steps"
      } else {
        "{@count.with_noun("thing", "things")} to put right"
      }
    </h2>
    if @count > 0 {
      if can_edit and not editor.plan.drains().is_empty() {
        <div class="cures"><SearchButton/><RaiseButton/></div>
      }
      <ol class="findings">
        for i, finding in editor.findings key i {
          <FindingRow
            number={i + 1}
            advice={advice_on(finding, editor.plan.slopes, left: editor.leftovers[i])}
            can_edit={can_edit}
          />
        }
      </ol>
    }
  </section>
}

view FindingRow(number: Int, advice: Advice, can_edit: Bool) {
  <li class="finding-{advice.fault.name}">
    <span class="number-badge">"{number}"</span>
    <div>
      <strong>{advice.title}</strong>
      <p class="reason">{advice.reason}</p>
      <p class="remedy">
        {advice.remedy}
        if can_edit and advice.subject is some(id) and editor.plan.find(id) is some(subject) {
          " "
          <button class="link" on.click={editor.select(id)}>"Select {subject.name}"</button>
        }
      </p>
    </div>
  </li>
}

// A row with no drain is for the puddles.
data Share { drain: u32?, name: Text, level: Int?, area: Int }
Share is fields.Fields

fn shares() -> List<Share> {
  var rows = editor.plan.drains().map(drain => Share {
    drain: drain.id,
    name: drain.name,
    level: drain.level,
    area: editor.areas.by_drain.get(drain.id) else 0,
  })

  if editor.areas.puddles > 0 {
    rows.push(Share { drain: none, name: "Puddles", level: none, area: editor.areas.puddles })
  }

  rows
}

// It can't be sorted, since a heading would move from under a click as the findings above it
// change.
pub view Catchments() {
  live rows = shares()
  live columns = [
    data_table.column("name", "Outlet", sortable: false, width: 130),
    data_table.column("level", "Height", sortable: false, width: 90, numeric: true),
    data_table.column("area", "Area", sortable: false, width: 110, numeric: true),
  ]
  live table = data_table.table(
    @rows,
    row => row.drain.map(id => "{id}") else "puddles",
    @columns,
    is_paged: false,
  )

  <section class="catchments">
    <h2>"Where the water goes"</h2>
    <data_table.Table
      table={@table}
      label="Where the water goes"
      cards={false}
      empty="There are no drains."
    >
      view cell(row, field) {
        match field {
          "name" => {
            if row.drain is some(id) {
              <span
                class="swatch"
                style.background-color="oklch(0.7 0.11 {hue_of(editor.plan, id)})"
              ></span>
            } else {
              <span class="swatch wet"></span>
            }
            {row.name}
          }
          "level" => if row.level is some(level) { "+{level} mm" }
          else => "{area_text(row.area)}"
        }
      }
    </data_table.Table>
  </section>
}
