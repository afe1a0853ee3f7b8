// The steps that Undo and Redo go through. Each is a whole season.
import extra/undo
import ./saving
import ./season { Season }

var steps = undo.History<Season>.new(max_steps: Size.largest())

pub live can_undo = @steps.can_undo()
pub live can_redo = @steps.can_redo()

// Saves a season as one step, unless it's the one that's saved already.
pub fn save(take next: Season) {
  if next == saving.latest { return }
  @steps.record(saving.latest)
  saving.write(next)
}

pub fn go_back() {
  var restored = copy saving.latest
  if @steps.undo(edit restored) { saving.write(restored) }
}

pub fn go_forward() {
  var restored = copy saving.latest
  if @steps.redo(edit restored) { saving.write(restored) }
}

pub fn forget() { @steps.clear() }
