// The season that the page shows, and the changes that its controls make in one go.
import ./advice
import ./forecasting { forecast_of }
import ./gesture
import ./grips { Grip, Notches }
import ./history
import ./keep_applying
import ./saving
import ./season { Season }
import ./staircase { Change }
import ./waiting_cost

// The two differ only in the middle of a gesture.
pub live settled = saving.latest
pub live current = gesture.draft else @settled
pub live is_changing = @current != @settled

pub live forecast = forecast_of(@current)
pub live waiting_bill = waiting_cost.bill(@current)

// The search plays thousands of seasons, so it's left until a gesture ends.
pub live suggestion = advice.suggest(@settled)

// Ends whatever is under way, and saves none of it.
pub fn cancel() {
  gesture.drop()
  keep_applying.stop()
}

// Makes a change as one step. If it was made from `current`, that takes in any gesture.
pub fn change(take next: Season) {
  cancel()
  history.save(next)
}

// Does nothing if the rules forbid the change, or it would change the past.
pub fn change_step(step_change: Change) {
  if @current.after(step_change) is some(stairs) { change(Season { ..@current, stairs }) }
}

pub fn take_advice() {
  if @suggestion is some(best) { change(Season { ..@settled, stairs: best.stairs }) }
}

pub fn nudge(grip: Grip, by: Notches) { change(grips.nudged(@current, grip, by)) }

// In the middle of a gesture, it's the gesture that's undone.
pub fn undo_change() {
  if not gesture.is_under_way { history.go_back() }
  cancel()
}

pub fn redo_change() {
  history.go_forward()
  cancel()
}
