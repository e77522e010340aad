// The table that the survey is typed or pasted into.
import browser
import fields
import icons { Icon }
import extra/data_table
import widgets/dialog
import widgets/toasts
import ../editor
import ../rules/grid { Point }
import ../rules/survey { Survey }
import ../rules/surveying { Axis, BadEntry, read_table, with_line, with_reading, without_line }
import ../words { Tenths, bad_entry_text, metres }

live line_mm = editor.kept_plan.job.line_mm

// A field holds on to what's being typed in it, and saves that when it's left. So this is the
// fields' key, and a pasted table gets new ones.
var tables_pasted = 0

// Makes the change, or else gives the words for what's wrong with it.
fn try_change(make: fn(Survey) -> Survey fails BadEntry) -> Text? {
  next = make(editor.survey) catch bad { return bad_entry_text(bad, @line_mm) }
  editor.set_survey(next)
  none
}

fn change(make: fn(Survey) -> Survey fails BadEntry) -> Bool {
  problem = try_change(make) else return true
  toasts.show(problem, kind: :warning)
  false
}

// Text of several lines is a whole table, whichever cell it's pasted into.
fn paste(event: TextEvent) {
  if event.text.trim().lines().size < 2 { return }
  event.prevent_default()
  if not change(_ => read_table(event.text, @line_mm)) { return }
  @tables_pasted += 1
  if document.query_selector("input:focus") is some(field) { Window.focus(field.id) }
}

data Row { y: Int }
Row is fields.Fields

pub view SurveyTable() {
  live survey = editor.survey
  live rows = @survey.rows.map(y => Row { y })
  live columns = [data_table.column("y", "From north", sortable: false, width: 92)]
    + @survey.columns.map(
      x => data_table.column("{x}", metres(x), sortable: false, width: 72, has_data: false)
    )
  live table = data_table.table(@rows, row => "{row.y}", @columns, is_paged: false)

  <div class="tools">
    for axis in Axis.all { <LineAdder axis={axis}/> }
    <PasteButton/>
  </div>
  <div class="readings" style.--columns="{@survey.columns.size}" on.paste={paste(event)}>
    <data_table.Table
      table={@table}
      class="pin-first"
      label="Readings"
      cards={false}
      empty="There are no rows."
    >
      view header(_, column) {
        <th scope="col">
          if column.field.to_int() is some(x) { <Heading axis={:column} line={x}/> } else { "m" }
        </th>
      }
      view cell(row, field) {
        if field.to_int() is some(x) {
          <ReadingField place={Point { x, y: row.y }}/>
        } else {
          <Heading axis={:row} line={row.y}/>
        }
      }
    </data_table.Table>
  </div>
}

view Heading(axis: Axis, line: Int) {
  <span class="heading">
    "{Tenths.units(line)}"
    <button
      class="ghost icon small"
      aria-label="Remove the {axis.name} at {metres(line)}"
      on.click={editor.set_survey(without_line(editor.survey, axis, line))}
    >
      <Icon name={icons.x}/>
    </button>
  </span>
}

view ReadingField(place: Point) {
  <input
    key={@tables_pasted}
    id="reading-{place.x}-{place.y}"
    class="reading-field"
    inputmode="numeric"
    autocomplete="off"
    aria-label="Reading at {metres(place.x)} east, {metres(place.y)} south"
    value={editor.survey.level_at(place).map(it => "{@line_mm - it}") else ""}
    on.change={_ = change(it => with_reading(it, place, value, @line_mm))}
  />
}

view LineAdder(axis: Axis) {
  var entry = ""

  <form on.submit={if change(it => with_line(it, axis, @entry)) { @entry = "" }}>
    <span class="input">
      <input
        inputmode="decimal"
        aria-label="New {axis.name}, from the {axis.wall} wall"
        placeholder="From {axis.wall}"
        value={edit @entry}
      />
      <span>"m"</span>
    </span>
    <button disabled={@entry.is_blank()}>"Add {axis.name}"</button>
  </form>
}

view PasteButton() {
  var is_open = false

  <button on.click={@is_open = true}><Icon name={icons.clipboard_paste}/>"Paste a table"</button>
  if @is_open { <PasteDialog on.close={@is_open = false}/> }
}

view PasteDialog(on.close) {
  var text = ""
  var problem: Text? = none

  fn use_table() {
    @problem = try_change(_ => read_table(@text, @line_mm))
    if @problem is none { on.close() }
  }

  <dialog.Dialog class="stack" aria-labelledby="paste-title" on.close={on.close()}>
    <h2 id="paste-title">"Paste a table"</h2>
    <label>
      <span>"Headings and readings"</span>
      <textarea
        autofocus
        wrap="off"
        placeholder=",1.0,3.0\n1.0,1000,980\n3.0,1008,"
        value={edit @text}
      ></textarea>
    </label>
    <p class="muted">
      "Split it by tabs or commas. The first line has the distances from the west wall, after a "
      "corner, and each other line begins with its distance from the north wall. "
      "It replaces the whole survey."
    </p>
    if @problem is some(words) { <p class="alert warning" role="alert">{words}</p> }
    <footer>
      <button on.click={on.close()}>"Cancel"</button>
      <button class="primary" on.click={use_table()}>"Use this table"</button>
    </footer>
  </dialog.Dialog>
}
