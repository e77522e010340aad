// The survey and the least bed, as the sheet prints them.
import fields
import extra/data_table
import ../editor
import ../rules/grid { Coordinate, Point }
import ../rules/survey { Survey }
import ../words { metres }

// A wider table would run off the paper, so it's printed in parts.
const most_across = 11

pub view PrintedSurvey() {
  live (survey, job) = (editor.survey.trimmed(), editor.plan.job)

  <section class="survey">
    <h2>"The slab"</h2>
    <p>
      "The least bed is {@job.least_bed_mm} mm. "
      if @job.is_slab_cut { "The slab is cut instead of raising the floor. " }
      if @survey.rows.is_empty() {
        "There are no readings, so the slab is taken to be level, at zero."
      } else {
        "Readings are in millimetres down from the level line, before any cuts. "
        "Columns are distances from the west wall."
      }
    </p>
    for i, part in @survey.columns.chunks(most_across).list() key i {
      <Readings survey={@survey} across={part} line_mm={@job.line_mm}/>
    }
  </section>
}

data Row { y: Int }
Row is fields.Fields

view Readings(survey: Survey, across: List<Coordinate>, line_mm: Int) {
  live rows = survey.rows.map(y => Row { y })
  live columns = [data_table.column("y", "From north", sortable: false, width: 84)] + across.map(
    x => data_table.column(
      "{x}",
      metres(x),
      sortable: false,
      width: 56,
      numeric: true,
      has_data: false,
    )
  )
  live table = data_table.table(@rows, row => "{row.y}", @columns, is_paged: false)

  <div class="part" style.--columns="{across.size}">
    <data_table.Table table={@table} label="Readings from {metres(across[0])}" cards={false}>
      view cell(row, field) {
        if field.to_int() is some(x) {
          if survey.level_at(Point { x, y: row.y }) is some(level) { "{line_mm - level}" }
        } else {
          <strong>{metres(row.y)}</strong>
        }
      }
    </data_table.Table>
  </div>
}
