// The drag or the slide that's under way. Its season is only a draft until it ends, so that a whole
// gesture is one step to undo, and one that's dropped leaves no trace.
import ./dragging { Drag }
import ./frame { Point }
import ./history
import ./keep_applying
import ./planner
import ./season { Season }

// A slide has no draft until its slider moves, since Keep applying goes on until then.
data Slide { slider: Text, pointer: Int, draft: Season? }

type Gesture =
  | idle
  | drag(Drag)
  | slide(Slide)
  // A key or a screen reader has moved a slider, which is about to report its change.
  | adjustment(draft: Season)

var state = Gesture.idle

// The season as it would be if the gesture ended now.
pub live draft: Season? = match @state {
  :idle => none
  :drag(drag) => drag.draft
  :slide(slide) => slide.draft
  :adjustment(draft) => draft
}

live held_by: Int? = match @state {
  :idle | :adjustment(_) => none
  :drag(drag) => drag.pointer
  :slide(slide) => slide.pointer
}

pub live is_under_way = @state is not :idle
pub live held_grip = if @state is :drag(drag) { drag.grip() } else { none }
pub live held_slider: Text? = if @state is :slide(slide) { slide.slider } else { none }
pub live before_drag: Season? = if @state is :drag(drag) { drag.origin } else { none }

// While one pointer is dragging or sliding, any other is ignored. A slide doesn't shut out its own,
// since a press that opens a menu is never let go.
fn may_start(pointer: Int) -> Bool {
  match @state {
    :idle | :adjustment(_) => true
    :drag(_) => false
    :slide(slide) => slide.pointer == pointer
  }
}

pub fn start_drag(take drag: Drag) {
  if not may_start(drag.pointer) { return }
  keep_applying.stop()
  @state = :drag(drag)
}

pub fn start_slide(slider: Str, pointer: Int) {
  if may_start(pointer) { @state = :slide(Slide { slider, pointer, draft: @draft }) }
}

pub fn drag_to(point: Point, pointer: Int) {
  if edit @state is :drag(drag) and drag.pointer == pointer { drag.move_to(point) }
}

// A slider that's moved by a key takes over from any drag.
pub fn slide_to(take next: Season) {
  keep_applying.stop()
  if edit @state is :slide(slide) { slide.draft = next } else { @state = :adjustment(next) }
}

// A slider reports a change after each key, and when it loses the focus. A pointer that still holds
// it goes on from there.
pub fn save_slider_change() {
  match @state {
    :idle | :drag(_) => {}
    :slide(slide) => save_draft(then: :slide(Slide { ..slide, draft: none }))
    :adjustment(_) => save_draft()
  }
}

pub fn release(pointer: Int) {
  if @held_by == pointer { save_draft() }
}

pub fn interrupt(pointer: Int) {
  if @held_by == pointer { drop() }
}

pub fn drop() { @state = :idle }

// The state changes first, so that a save which finds another tab's season can still drop it.
fn save_draft(take then: Gesture = :idle) {
  unsaved = copy @draft
  @state = then
  if unsaved is some(next) { history.save(next) }
}

// A button that's let go in another window may never be reported.
task cancel_on_leaving {
  run while @is_under_way

  await Window.wait_for(["blur"])
  planner.cancel()
}
