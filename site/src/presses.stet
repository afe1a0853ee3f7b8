// A press first confirms any typing, so its handlers may find another season than the one that was
// drawn when it began. This file has all that follows from that: the step that was pressed may have
// gone, its dot may have moved, and Apply may have a new suggestion.
import browser
import page
import ./dragging { Drag }
import ./gesture
import ./grips { Grip }
import ./keep_applying
import ./planner
import ./season { Season }

// On a Mac, a press with Control opens a menu, and its release never comes.
pub fn is_main_press(event: PointerEvent) -> Bool { event.button == 0 and not event.ctrl }

// Picks up a grip, unless its step has gone or is locked. The press goes on to the plot round it,
// which follows the pointer from there.
pub fn grab(grip: Grip, event: PointerEvent) {
  origin = planner.current
  if not is_main_press(event) or not grip.exists_in(origin) { return }
  if grip.step() is some(index) and origin.is_locked(origin.stairs.steps[index]) { return }
  gesture.start_drag(Drag(:grip(grip), event.id, origin))
}

// How far outside a handle the browser may still count the mouse as on it.
const slack_in_pixels = 3.0

// Whether the dot that a mouse hit has moved from under it, given how far off its middle now is.
pub fn has_dot_moved(event: PointerEvent, distance: F64) -> Bool {
  not event.touch and distance > event.width / 2.0 + slack_in_pixels
}

// What changed the season during a press on Apply.
pub type Cause = typing | other_change

// The season whose suggestion was showing as a press began, and what would be to blame if it
// changed.
data Start { season: Season, suspect: Cause }

var apply_press: Start? = none

// What has changed the season since then, if anything. This alone decides whether a press is
// refused.
live upset: Cause? = if @apply_press is some(start) and start.season != planner.settled {
  start.suspect
} else {
  none
}

// Why Apply last did nothing, until the season next changes.
pub var refusal: Cause? = none

task forget_refusal {
  restart on planner.settled

  @refusal = none
}

// These are the browser's own listeners, since Stet confirms typing before an `on.pointerdown`.
pub fn watch_apply(button: HTMLElement) {
  button.on_pointerdown(_ => {
    is_typing = page.exists("input:focus") and not keep_applying.is_running
    suspect = if is_typing { Cause.typing } else { Cause.other_change }
    @apply_press = Start { season: planner.settled, suspect }
  })

  // A finger that goes on to scroll sends no `mousedown`, and needs no reason.
  button.on_mousedown(event => if event.button == 0 { explain_on_release() })
}

// The click can't be left to do this, since a new suggestion may move the button, or remove it.
action explain_on_release() {
  restart if running

  await Window.wait_for(["mouseup"])
  cause = @upset else return
  @refusal = cause
  keep_applying.stop()
}

pub fn click_apply(event: PointerEvent) {
  // A key's click has no press before it, and confirms nothing.
  if event.click_count == 0 { return planner.take_advice() }
  if @upset is none { planner.take_advice() }
  @apply_press = none
}
