// Raises the drains that are too low, as one step of the history, and says what it did.
import icons { Icon }
import widgets/toasts
import ../editor
import ../rules/low_drains { with_drains_raised }

fn raise_drains() {
  before = copy editor.plan
  after = with_drains_raised(before, editor.findings)
  editor.change((edit plan) => plan = after)

  var sentences = List<Text>()
  for index, was in before.fixtures {
    level = after.fixtures[index].level
    if level != was.level {
      sentences.push("Raised {was.name} from +{was.level} to +{level}.")
    }
  }

  toasts.show(sentences.join(" "), kind: :success, duration: 3s + 2s * sentences.size)
}

// During a trial, the findings are for places that may not be kept.
pub view RaiseButton() {
  if with_drains_raised(editor.plan, editor.findings) != editor.plan {
    <button disabled={editor.is_on_trial} on.click={raise_drains()}>
      <Icon name={icons.arrow_up_to_line}/>"Raise the low heights"
    </button>
  }
}
