// Water on the plan, which follows the same courses that decide each drain's area.
import ../drawing/layers { course_path, scattered_cells }
import ../editor
import ../probe

// The courses are dealt into groups whose drops set off at different times.
const groups = 3

pub view RunningWater() {
  live cells = scattered_cells(editor.floor)

  for group in 0..groups {
    courses =
      @cells.filter(cell => cell / 7 % groups == group).map(it => course_path(editor.floor, it))
    <path class="drops" d={courses.join("")} style.animation-delay="{-group * 530}ms"/>
  }
}

// The course from the cell that's pointed at.
pub view Trickle() {
  if probe.cell is some(cell) {
    start = editor.plan.room.point_of(cell)
    <path class="trickle" d={course_path(editor.floor, cell)}/>
    <path class="source" d="M{start.x} {start.y}h0"/>
  }
}
