// The buttons that move all the planned cuts by a day.
import icons { Icon }
import ./keep_applying
import ./planner
import ./shifting { Direction }
import ./wording

// Why the last press was refused. It isn't a toast, since those would pile up over the buttons.
pub var refusal: Text? = none

// Keep applying changes the season too often for the reason to be read in between.
task forget_refusal {
  restart on planner.current, keep_applying.is_running

  if not keep_applying.is_running { @refusal = none }
}

fn press(direction: Direction) {
  next = shifting.shifted(planner.current, direction) catch obstacle {
    @refusal = wording.shift_refusal(planner.current, obstacle)
    return
  }

  planner.change(next)
}

// Neither is ever disabled, which would cost it the focus in the middle of a run of presses.
pub view ShiftButtons() {
  <button class="small" on.click={press(:earlier)}>
    <Icon name={icons.arrow_left}/>"Cuts earlier"
  </button>
  <button class="small" on.click={press(:later)}>
    "Cuts later"<Icon name={icons.arrow_right}/>
  </button>
}
