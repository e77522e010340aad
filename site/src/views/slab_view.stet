// The slab that's really there: its survey, and how much bed to leave over it.
import ./settings { BedSettings }
import ./slab_picture { SlabPicture }
import ./survey_table { SurveyTable }

pub view SlabView() {
  <div class="slab-view">
    <BedSettings/>
    <p class="muted">
      "Readings are in whole millimetres down from the level line. Columns are distances from the "
      "west wall, and rows from the north wall. A blank takes the nearest reading."
    </p>
    <SurveyTable/>
    <SlabPicture/>
  </div>
}
