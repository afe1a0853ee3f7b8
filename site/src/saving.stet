// The one season that's saved in the browser, which all its tabs share.
import storage
import widgets/toasts
import ./history
import ./planner
import ./presets { Preset }
import ./season { Season }

live store = storage.slot("season", Preset.too_deep.season(), on.outside_change: start_afresh())

pub live latest = @store.value

// A tab that the browser has frozen misses what others save, so every write checks that it replaces
// the season that it was made from. If it doesn't, the slot has just run `start_afresh`.
pub fn write(take next: Season) {
  seen = copy @latest
  @store.read_again()
  if @store.found is some(newest) and newest != seen {
    toasts.show(
      "Another tab had changed the season, so here it is. Try that again.",
      kind: :warning,
    )
  } else {
    @store.set(next)
  }
}

// Another tab has changed the season, and going on or undoing here would erase its work.
fn start_afresh() {
  planner.cancel()
  history.forget()
}

// A page that's open already keeps the season that it has.
task report_unreadable {
  run while @store.is_unreadable and @store.found is none

  toasts.show(
    "The season that was saved here couldn't be read, so this is an example.",
    kind: :error,
  )
}
