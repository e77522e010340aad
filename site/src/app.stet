// The frame of the page, and its keyboard shortcuts.
import icons { Icon }
import widgets/shortcuts { Command }
import widgets/tabs
import widgets/toasts
import widgets/tooltips
import ./editor
import ./views/help { Help }
import ./views/inspector { Inspector }
import ./views/legend { Legend, Readout }
import ./views/model_view { ModelTools, ModelView }
import ./views/plan_files { PlanFiles }
import ./views/plan_view { PlanView }
import ./views/results { Catchments, FindingList, Totals }
import ./views/settings { RoomSettings }
import ./views/sheet { Sheet }
import ./views/slab_view { SlabView }
import ./views/toolbar { Toolbar }

table Screen | title: Str {
  plan       | "Plan"
  slab       | "Slab"
  model      | "3D"
  sheet      | "Setting-out sheet"
}

type Shortcut = undo | redo | remove | escape

const history_commands: List<Command<Shortcut>> = [
  Command { id: :undo, label: "Undo", keys: "mod+z" },
  Command { id: :redo, label: "Redo", keys: "mod+shift+z" },
]

const selection_commands: List<Command<Shortcut>> = [
  Command { id: :remove, label: "Remove what's selected", keys: "delete" },
  Command { id: :remove, label: "Remove what's selected, on a Mac", keys: "backspace" },
  Command { id: :escape, label: "Cancel a drag, or select nothing", keys: "escape" },
]

var screen = Screen.plan
var is_wet = false
var listener = shortcuts.Listener()

// The slab and the sheet don't show the selection, so a stray key mustn't remove it there.
live commands = if @screen is :slab | :sheet {
  history_commands
} else {
  history_commands + selection_commands
}

fn run(shortcut: Shortcut) {
  match shortcut {
    :undo => editor.undo()
    :redo => editor.redo()
    :remove => editor.remove_selected()
    :escape => if editor.is_on_trial { editor.drop_trial() } else { editor.select(none) }
  }
}

fn show(next: Screen) {
  editor.drop_trial()
  @screen = next
}

view Page() {
  <div
    class="app"
    on.keydown={if @listener.press(event, @commands) is some(shortcut) { run(shortcut) }}
  >
    <Bar/>
    if editor.is_saved_plan_unreadable {
      <p class="alert warning" role="alert">
        "The plan that was saved here couldn't be read, so this is an example."
      </p>
    }
    <main>
      <tabs.Panel id="screens" class="screen">
        if @screen == :sheet { <Sheet/> } else { <Workspace/> }
      </tabs.Panel>
    </main>
    <toasts.ToastList class="messages"/>
    <tooltips.Tooltips/>
  </div>
}

view Bar() {
  <header class="bar">
    <h1><Icon name={icons.droplets}/>"Wet Floor Drain Planner"</h1>
    <tabs.Tabs
      id="screens"
      class="screens"
      aria-label="Views"
      items={Screen.all}
      selected={@screen}
      on.select={show(value)}
    >
      view label(tab) { {tab.title} }
    </tabs.Tabs>
    <div class="actions">
      <button
        class="ghost icon"
        aria-label="Undo"
        data-tip="Undo"
        disabled={not editor.can_undo}
        on.click={editor.undo()}
      >
        <Icon name={icons.undo_2}/>
      </button>
      <button
        class="ghost icon"
        aria-label="Redo"
        data-tip="Redo"
        disabled={not editor.can_redo}
        on.click={editor.redo()}
      >
        <Icon name={icons.redo_2}/>
      </button>
      <PlanFiles/>
      <Help><shortcuts.Sheet commands={@commands}/></Help>
    </div>
  </header>
}

view Workspace() {
  <div class="workspace">
    <section class="stage" aria-label="Picture">
      if @screen == :model {
        <ModelTools/>
        <div class="picture"><ModelView/></div>
      } else if @screen == :slab {
        <SlabView/>
      } else {
        <Toolbar>
          <button class="small" aria-pressed={@is_wet} on.click={@is_wet = not @is_wet}>
            <Icon name={icons.shower_head}/>"Run the water"
          </button>
        </Toolbar>
        <div class="picture"><PlanView is_wet={@is_wet}/></div>
        <Readout/>
        <Legend/>
      }
    </section>
    <aside class="panel" aria-label="Results and settings">
      <Totals/>
      <RoomSettings/>
      <Inspector/>
      <FindingList/>
      <Catchments/>
    </aside>
  </div>
}
