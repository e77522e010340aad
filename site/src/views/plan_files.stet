// Starting from an example, and keeping a plan in a file. Undo brings back the plan that was
// replaced.
import browser
import icons { Icon }
import json
import uploads
import widgets/dialog
import widgets/menus
import widgets/toasts
import ../editor
import ../examples { Example }
import ../rules/plan { Plan }

// A full plan is under a tenth of this.
const largest_file = 500_000

action open_file(file: File) {
  restart if running

  text = if Files.size(file) <= largest_file { await Files.read_text(file) } else { none }
  plan = json.try_decode<Plan>(text else "") else return toasts.show(
    "{Files.name(file)} isn't a plan that this page can read.",
    kind: :error,
  )

  editor.offer(plan)
}

fn save_file(plan: Plan) {
  Files.download(File([json.encode(plan)], "{plan.name}.json"))
}

pub view PlanFiles() {
  <menus.Menu class="ghost">
    view label() { "Start from"<Icon name={icons.chevron_down}/> }
    for example in Example.all {
      <menus.MenuItem on.click={editor.offer(example.plan())}>{example.title}</menus.MenuItem>
    }
  </menus.Menu>
  <uploads.FileButton
    class="ghost icon"
    aria-label="Open a plan"
    data-tip="Open a plan"
    accept=".json"
    multiple={false}
    on.files={for file in value { open_file(file) }}
  >
    <Icon name={icons.folder_open}/>
  </uploads.FileButton>
  <button
    class="ghost icon"
    aria-label="Download the plan"
    data-tip="Download the plan"
    on.click={save_file(editor.plan)}
  >
    <Icon name={icons.download}/>
  </button>
  if editor.is_asking_to_replace { <ReplaceQuestion/> }
}

view ReplaceQuestion() {
  fn download_and_replace() {
    save_file(editor.kept_plan)
    editor.accept_offer()
  }

  <dialog.AlertDialog
    class="stack"
    aria-labelledby="replace-question"
    on.close={editor.decline_offer()}
  >
    <h2 id="replace-question">"Replace {editor.kept_plan.name}?"</h2>
    <p>"This browser keeps just one plan. Undo can bring it back, but not after a reload."</p>
    <footer>
      <button autofocus on.click={editor.decline_offer()}>"Cancel"</button>
      <button on.click={editor.accept_offer()}>"Replace"</button>
      <button class="primary" on.click={download_and_replace()}>"Download and replace"</button>
    </footer>
  </dialog.AlertDialog>
}
