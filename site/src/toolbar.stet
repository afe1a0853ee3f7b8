// The buttons that act on the whole season.
import icons { Icon }
import ./planner

pub view Toolbar() {
  <div class="row toolbar">
    <button
      class="ghost icon"
      aria-label="Undo"
      title="Undo"
      disabled={not planner.can_undo}
      on.click={planner.undo_change()}
    >
      <Icon name={icons.undo_2}/>
    </button>
    <button
      class="ghost icon"
      aria-label="Redo"
      title="Redo"
      disabled={not planner.can_redo}
      on.click={planner.redo_change()}
    >
      <Icon name={icons.redo_2}/>
    </button>
  </div>
}
