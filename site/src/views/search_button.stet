// Lets the drains look for better places while the tiler watches. It's all one step of the history.
import icons { Icon }
import widgets/toasts
import ../editor
import ../rules/search { Search }

live is_searching = editor.trial_reason == :search

task look_for_places {
  run while @is_searching

  var search = Search(editor.plan)
  at_first = search.trouble
  while not search.is_over() {
    _ = await Window.next_frame()
    so_far = search.trouble
    search.try_next()
    if search.trouble < so_far { editor.try_out(search.best, :search) }
  }

  if search.trouble == 0 {
    toasts.show("The drains have moved, and the floor now works.", kind: :success)
  } else {
    outcome = if search.trouble < at_first {
      "That's the best that was found."
    } else {
      "No better places were found."
    }

    toasts.show("{outcome} Try another drain, or other heights.")
  }

  editor.keep_trial()
}

// Stopping keeps the best places so far.
pub view SearchButton() {
  <button
    class.primary={not @is_searching}
    on.click={
      if @is_searching { editor.keep_trial() } else { editor.try_out(editor.plan, :search) }
    }
  >
    if @is_searching {
      <span class="spinner"></span>"Stop looking"
    } else {
      <Icon name={icons.wand_sparkles}/>"Find better places for the drains"
    }
  </button>
}
