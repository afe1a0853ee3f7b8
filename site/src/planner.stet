// The page's state: the season that's being planned, which is saved in the browser.
import storage
import extra/undo
import widgets/toasts
import ./advice
import ./dragging { Drag, Tool }
import ./frame { Point }
import ./grips { Grip, Notches }
import ./new_cuts { NewCut }
import ./presets { Preset }
import ./season { Season }
import ./staircase { Change }

live store = storage.slot("season", Preset.too_deep.season(), on.outside_change: forget_history())
var history = undo.History<Season>.new(max_steps: Size.largest())

// The season as it would be if the gesture that's under way ended now. It isn't saved until then,
// so that a whole drag is one step to undo, and an interrupted one leaves no trace.
var draft: Season? = none

var drag: Drag? = none

// A press on the slider with this id. Like a drag, it counts until it's let go or dropped.
data Slide { slider: Text, pointer: Int }
var sliding: Slide? = none

// Whether the page is taking its own advice, again and again. Any other change stops it.
pub var is_climbing = false

pub live settled = @store.value
pub live current = @draft else @settled
pub live forecast = @current.forecast()
pub live waiting_bill = @current.waiting_bill()
pub live is_changing = @current != @settled
live is_mid_gesture = @drag is not none or @sliding is not none or @draft is not none
pub live held = @drag?.grip()
pub live held_slider = @sliding?.slider
pub live before_drag = @drag?.origin
pub live can_undo = @history.can_undo()
pub live can_redo = @history.can_redo()

// The search plays thousands of seasons, so it's left until a gesture ends.
pub live suggestion = advice.suggest(@settled)

// A page that's open already keeps the season that it has.
task report_unreadable {
  run while @store.is_unreadable and @store.found is none

  toasts.show(
    "The season that was saved here couldn't be read, so this is an example.",
    kind: :error,
  )
}

// Makes a change as one step, and ends any gesture.
pub fn change(take next: Season) {
  cancel()
  save(next)
}

fn save(take next: Season) {
  if next == @settled { return }
  @history.record(@settled)
  write(next)
}

// A tab that the browser has frozen misses what others save, so every write checks that it replaces
// the season that it was made from. If it doesn't, the slot has just run `forget_history`.
fn write(take next: Season) {
  seen = copy @settled
  @store.read_again()
  if @store.found is some(newest) and newest != seen {
    toasts.show(
      "Another tab had changed the season, so here it is. Try that again.",
      kind: :warning,
    )
  } else {
    @store.set(next)
  }
}

pub fn cancel() {
  (@draft, @drag, @sliding, @is_climbing) = (none, none, none, false)
}

// Does nothing if the rules forbid the change, or it would change the past.
pub fn change_step(step_change: Change) {
  if @current.after(step_change) is some(stairs) { change(Season { ..@current, stairs }) }
}

pub fn take_advice() {
  if @suggestion is some(best) { change(Season { ..@settled, stairs: best.stairs }) }
}

pub fn start_climbing() {
  cancel()
  @is_climbing = true
}

// A step's controls call this as they take the focus, or it could be renumbered under them.
pub fn stop_climbing() { @is_climbing = false }

// This always ends, since each suggestion raises the margin.
task climb {
  run while @is_climbing

  loop {
    best = @suggestion else break
    save(Season { ..@settled, stairs: best.stairs })
    if @suggestion is not none { await sleep(800ms) }
  }

  @is_climbing = false
}

pub fn nudge(grip: Grip, by: Notches) { change(grips.nudged(@current, grip, by)) }

// While one pointer is dragging or sliding, any other is ignored. A slide doesn't shut out its own,
// since a press that opens a menu is never let go.
fn may_grab(pointer: Int) -> Bool {
  @drag is none and (@sliding?.pointer else pointer) == pointer
}

pub fn grab(tool: Tool, pointer: Int) {
  origin = @current

  // A press first confirms any typing, which may have dropped the step.
  if not may_grab(pointer) or not tool.is_on(origin) { return }
  if tool is :grip(grip) and grip.step() is some(index) and origin.is_locked(index) { return }
  stop_climbing()
  @drag = Drag(tool, pointer, origin)
}

// Adds a cut and picks it up, as one gesture.
pub fn grab_new(cut: NewCut, pointer: Int) {
  if may_grab(pointer) and @current.after(:add(cut.index, cut.step)) is some(stairs) {
    @draft = Season { ..@current, stairs }
    grab(:grip(:corner(cut.index)), pointer)
  }
}

pub fn drag_to(point: Point, pointer: Int) {
  if edit @drag is some(drag) and drag.pointer == pointer { @draft = drag.move_to(point) }
}

pub fn release(pointer: Int) {
  if @drag?.pointer == pointer { change(@current) }
}

pub fn interrupt(pointer: Int) {
  if @drag?.pointer == pointer { cancel() }
}

pub fn grab_slider(slider: Str, pointer: Int) {
  if may_grab(pointer) { @sliding = Slide { slider, pointer } }
}

pub fn preview(take next: Season) { (@draft, @drag, @is_climbing) = (next, none, false) }

// A drag has a draft too, which belongs to its own pointer.
pub fn save_preview() {
  if @drag is none and @draft.take() is some(next) { save(next) }
}

pub fn release_slider(pointer: Int) {
  if @sliding?.pointer != pointer { return }
  @sliding = none
  save_preview()
}

pub fn interrupt_slider(pointer: Int) {
  if @sliding?.pointer == pointer { (@draft, @sliding) = (none, none) }
}

// A button that's let go in another window may never be reported.
task drop_gesture_on_leaving {
  run while @is_mid_gesture

  await Window.wait_for(["blur"])
  cancel()
}

// In the middle of a gesture, it's the gesture that's undone.
pub fn undo_change() {
  var restored = copy @settled
  if not @is_mid_gesture and @history.undo(edit restored) { write(restored) }
  cancel()
}

pub fn redo_change() {
  var restored = copy @settled
  if @history.redo(edit restored) { write(restored) }
  cancel()
}

// Another tab has changed the season, and undoing here would erase its work.
fn forget_history() {
  cancel()
  @history.clear()
}
