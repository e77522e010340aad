// Says what the lines and colours of the plan mean.
import ../editor
import ../probe
import ../words { percent }

pub view Legend() {
  <ul class="legend" aria-label="Key">
    <li><span class="key ridge"></span>"Ridge"</li>
    <li><span class="key contour"></span>"Contour, every {editor.layers.contour_interval} mm"</li>
    <li><span class="key wet"></span>"Puddle, and the floor that feeds it"</li>
    <li><span class="key hatched"></span>"Steeper than {percent(editor.plan.slopes.most)}"</li>
    <li><span class="key dotted"></span>"Slab to cut"</li>
    <li>"Heights are in mm above zero"</li>
  </ul>
}

// What the probe finds at the place that's pointed at.
pub view Readout() {
  <p class="readout" class.muted={probe.readout is none}>
    {
      probe.readout
        else "Point at the floor, or tab to it and use the arrow keys, to follow its water."
    }
  </p>
}
