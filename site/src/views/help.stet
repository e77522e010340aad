// Explains how the floor is worked out, and lists the keys.
import icons { Icon }
import widgets/dialog
import ../rules/findings { allowed_lip_mm }

pub view Help(children: view()) {
  var is_open = false

  <button
    class="ghost icon"
    aria-label="How it works"
    data-tip="How it works"
    on.click={@is_open = true}
  >
    <Icon name={icons.circle_question_mark}/>
  </button>
  if @is_open {
    <dialog.Dialog class="stack" aria-label="How it works" on.close={@is_open = false}>
      <h2>"How it works"</h2>
      <p>
        "The floor climbs from each drain at your least slope, which takes the least mortar. "
        "It gets steeper, up to your limit, only to meet a pool edge or a door. "
        "It also rises to leave your least bed over the slab, unless you choose to cut that instead. "
        "The heights that you fix are never changed. They're above zero, which lies the Level line's "
        "figure below the line."
      </p>
      <ul>
        <li>
          <strong>"A puddle"</strong>
          " is where an edge is too low for water to get from it to a drain."
        </li>
        <li>
          <strong>"Steep ground"</strong>" is where two fixed heights are too close for your limit."
        </li>
        <li>
          <strong>"A step"</strong>
          " is where the floor arrives more than {allowed_lip_mm} mm above a door. It won't dip to one unless you ask."
        </li>
        <li>
          <strong>"A thin bed"</strong>
          " is where the slab has to be cut back, to make room for your least bed."
        </li>
      </ul>
      <p>
        "“Raise the low heights” sets drains just as high as steep ground or a thin bed asks. "
        "It never changes a door or a pool."
      </p>
      <p>
        "Drag anything to move it, or drag its handles to stretch it. The arrow keys move it by 10 cm, "
        "or with Shift by 50, and Enter goes to its fields. "
        "Use blocks for columns, benches and the corners of an L-shaped room."
      </p>
      children()
      <footer><button class="primary" on.click={@is_open = false}>"Close"</button></footer>
    </dialog.Dialog>
  }
}
