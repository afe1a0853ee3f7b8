// The buttons that act on the whole season.
import icons { Icon }
import widgets/menus
import ./history
import ./opening
import ./planner
import ./presets { Preset }
import ./sharing

pub view Toolbar() {
  <div class="row toolbar">
    <Examples/>
    <button class="ghost" on.click={sharing.copy_link()}>
      <Icon name={icons.link}/>"Copy link"
    </button>
    <button
      class="ghost icon"
      aria-label="Undo"
      data-tip="Undo"
      disabled={not history.can_undo}
      on.click={planner.undo_change()}
    >
      <Icon name={icons.undo_2}/>
    </button>
    <button
      class="ghost icon"
      aria-label="Redo"
      data-tip="Redo"
      disabled={not history.can_redo}
      on.click={planner.redo_change()}
    >
      <Icon name={icons.redo_2}/>
    </button>
  </div>
}

view Examples() {
  <menus.Menu class="ghost" popup_class="examples">
    view label() { "Examples" <Icon name={icons.chevron_down}/> }
    for preset in Preset.all {
      <menus.MenuItem
        aria-label={preset.title}
        on.click={opening.open("“{preset.title}”", preset.season())}
      >
        <span>{preset.title} <small class="muted">{preset.story}</small></span>
      </menus.MenuItem>
    }
  </menus.Menu>
}
