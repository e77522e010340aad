// Points out each finding on the plan, by the number that it has in the list.
import ../drawing/frame { Frame }
import ../drawing/tags { Patch, place_tags }
import ../editor

pub view FindingMarks(frame: Frame) {
  live tags = place_tags(editor.findings, editor.plan.fixtures, frame)

  <g class="marks" font-size={1.4 * frame.unit} aria-hidden="true">
    for i, finding in editor.findings key i {
      // A line joins the two heights that force a slope.
      if finding is :steep(steep) {
        <path class="span" d="M{steep.from.x} {steep.from.y}L{steep.to.x} {steep.to.y}"/>
        <circle class="span-end" cx={steep.from.x} cy={steep.from.y} r={0.5 * frame.unit}/>
        <circle class="span-end" cx={steep.to.x} cy={steep.to.y} r={0.5 * frame.unit}/>
      } else if finding is :step(step) {
        sill = step.door.rect
        <path class="lip" d="M{sill.left} {sill.top}L{sill.right} {sill.bottom}"/>
      }
    }
    for i, tag in @tags key i {
      Patch { middle, half_width, half_height } = tag.patch
      <g class="tag tag-{tag.fault.name}" transform="translate({middle.text()})">
        <rect
          x={-half_width}
          y={-half_height}
          width={2.0 * half_width}
          height={2.0 * half_height}
          rx={half_height}
        />
        <text text-anchor="middle" dy=".35em">{tag.text}</text>
      </g>
    }
  </g>
}
