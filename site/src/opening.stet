// Opens a link's season or an example in place of the one that's saved.
import widgets/dialog
import ./planner
import ./presets { Preset }
import ./season { Season }

// `name` is what the question calls it.
data Offer { name: Text, season: Season }

var offered: Offer? = none

// Undo doesn't outlast a reload, so the planner is asked before her own work is replaced.
pub fn open(name: Str, take season: Season) {
  is_hers = not Preset.all.any(example => example.season() == planner.settled)
  if is_hers and season != planner.settled {
    @offered = Offer { name, season }
  } else {
    planner.change(season)
  }
}

fn accept() {
  if @offered.take() is some(offer) { planner.change(offer.season) }
}

// The question is drawn here, since `dialog.confirm` withdraws its own when the address changes.
pub view OpeningQuestion() {
  offer = @offered else return

  <dialog.AlertDialog class="confirm" aria-labelledby="opening-title" on.close={@offered = none}>
    <h2 id="opening-title">"Open {offer.name}?"</h2>
    <p>
      "It will replace the season that's saved in this browser. Undo can bring yours back until you "
      "close or reload this page, or make a change in another tab. To keep it for longer, copy its "
      "link first."
    </p>
    <div class="confirm-buttons">
      <button on.click={@offered = none}>"Keep mine"</button>
      <button class="primary" on.click={accept()}>"Open it"</button>
    </div>
  </dialog.AlertDialog>
}
