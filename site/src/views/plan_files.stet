// Starting from an example, and keeping a plan in a file. Undo brings back the plan that was
// replaced.
import browser
import icons { Icon }
import json
import uploads
import widgets/menus
import widgets/toasts
import ../editor
import ../examples { Example }
import ../rules/plan { Plan }

// A full plan is under a tenth of this.
const largest_file = 500_000

fn start_from(plan: Plan) {
  editor.select(none)
  editor.replace(plan)
}

action open_file(file: File) {
  restart if running

  text = if Files.size(file) <= largest_file { await Files.read_text(file) } else { none }
  plan = json.try_decode<Plan>(text else "") else return toasts.show(
    "{Files.name(file)} isn't a plan that this page can read.",
    kind: :error,
  )

  start_from(plan)
}

fn save_file() {
  Files.download(File([json.encode(editor.plan)], "{editor.plan.name}.json"))
}

pub view PlanFiles() {
  <menus.Menu class="ghost">
    view label() { "Start from"<Icon name={icons.chevron_down}/> }
    for example in Example.all {
      <menus.MenuItem on.click={start_from(example.plan())}>{example.title}</menus.MenuItem>
    }
  </menus.Menu>
  <uploads.FileButton
    class="ghost icon"
    aria-label="Open a plan"
    data-tip="Open a plan"
    accept=".json"
    multiple={false}
    on.files={for file in value { open_file(file) }}
  >
    <Icon name={icons.folder_open}/>
  </uploads.FileButton>
  <button
    class="ghost icon"
    aria-label="Download the plan"
    data-tip="Download the plan"
    on.click={save_file()}
  >
    <Icon name={icons.download}/>
  </button>
}
