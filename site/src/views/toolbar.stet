// The buttons that add things to the plan.
import icons { Icon }
import ../editor
import ../rules/fixture { Kind }

pub view KindIcon(kind: Kind) {
  match kind {
    :round_drain => <Icon name={icons.circle_dot}/>
    :channel => <Icon name={icons.rectangle_ellipsis}/>
    :door => <Icon name={icons.door_open}/>
    :pool => <Icon name={icons.waves_ladder}/>
    :round_pool => <Icon name={icons.life_buoy}/>
    :block => <Icon name={icons.brick_wall}/>
  }
}

// The new fixture gets the focus, so that the arrow keys move it at once.
fn add(kind: Kind) {
  editor.add(kind)
  if editor.selected is some(fixture) { Window.focus("fixture-{fixture.id}") }
}

// Its children go at the far end.
pub view Toolbar(children: view()) {
  <div class="toolbar" role="group" aria-label="Tools">
    <span class="muted">"Add"</span>
    for kind in Kind.all {
      <button class="small" aria-label="Add {kind.title.lower_ascii()}" on.click={add(kind)}>
        <KindIcon kind={kind}/>
        {kind.title}
      </button>
    }
    <div class="far">children()</div>
  </div>
}
