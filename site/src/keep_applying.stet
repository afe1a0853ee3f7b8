// Keep applying, which takes one suggestion after another. Any other change stops it.
import ./history
import ./planner
import ./season { Season }

pub var is_running = false

pub fn start() {
  planner.cancel()
  @is_running = true
}

// A step's controls call this as they take the focus, or it could be renumbered under them.
pub fn stop() { @is_running = false }

// This always ends, since each suggestion raises the margin.
task apply_each {
  run while @is_running

  loop {
    best = planner.suggestion else break
    history.save(Season { ..planner.settled, stairs: best.stairs })
    if planner.suggestion is not none { await sleep(800ms) }
  }

  stop()
}
