// The page's state: the season that's being planned, which is saved in the browser.
import storage
import extra/undo
import widgets/toasts
import ./advice
import ./gesture
import ./grips { Grip, Notches }
import ./presets { Preset }
import ./season { Season }
import ./staircase { Change }

live store = storage.slot("season", Preset.too_deep.season(), on.outside_change: forget_history())
var history = undo.History<Season>.new(max_steps: Size.largest())

// Whether the page is taking its own advice, again and again. Any other change stops it.
pub var is_climbing = false

pub live settled = @store.value
pub live current = gesture.draft else @settled
pub live forecast = @current.forecast()
pub live waiting_bill = @current.waiting_bill()
pub live is_changing = @current != @settled
pub live can_undo = @history.can_undo()
pub live can_redo = @history.can_redo()

// The search plays thousands of seasons, so it's left until a gesture ends.
pub live suggestion = advice.suggest(@settled)

// A page that's open already keeps the season that it has.
task report_unreadable {
  run while @store.is_unreadable and @store.found is none

  toasts.show(
    "The season that was saved here couldn't be read, so this is an example.",
    kind: :error,
  )
}

// Makes a change as one step, and ends any gesture.
pub fn change(take next: Season) {
  cancel()
  save(next)
}

pub fn save(take next: Season) {
  if next == @settled { return }
  @history.record(@settled)
  write(next)
}

// A tab that the browser has frozen misses what others save, so every write checks that it replaces
// the season that it was made from. If it doesn't, the slot has just run `forget_history`.
fn write(take next: Season) {
  seen = copy @settled
  @store.read_again()
  if @store.found is some(newest) and newest != seen {
    toasts.show(
      "Another tab had changed the season, so here it is. Try that again.",
      kind: :warning,
    )
  } else {
    @store.set(next)
  }
}

pub fn cancel() {
  gesture.drop()
  stop_climbing()
}

// Does nothing if the rules forbid the change, or it would change the past.
pub fn change_step(step_change: Change) {
  if @current.after(step_change) is some(stairs) { change(Season { ..@current, stairs }) }
}

pub fn take_advice() {
  if @suggestion is some(best) { change(Season { ..@settled, stairs: best.stairs }) }
}

pub fn start_climbing() {
  cancel()
  @is_climbing = true
}

// A step's controls call this as they take the focus, or it could be renumbered under them.
pub fn stop_climbing() { @is_climbing = false }

// This always ends, since each suggestion raises the margin.
task climb {
  run while @is_climbing

  loop {
    best = @suggestion else break
    save(Season { ..@settled, stairs: best.stairs })
    if @suggestion is not none { await sleep(800ms) }
  }

  @is_climbing = false
}

pub fn nudge(grip: Grip, by: Notches) { change(grips.nudged(@current, grip, by)) }

// In the middle of a gesture, it's the gesture that's undone.
pub fn undo_change() {
  var restored = copy @settled
  if not gesture.is_under_way and @history.undo(edit restored) { write(restored) }
  cancel()
}

pub fn redo_change() {
  var restored = copy @settled
  if @history.redo(edit restored) { write(restored) }
  cancel()
}

// Another tab has changed the season, and undoing here would erase its work.
fn forget_history() {
  cancel()
  @history.clear()
}
