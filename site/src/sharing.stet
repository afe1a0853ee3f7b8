// Copies a link to the season, opens one that someone has sent, and downloads the daily sales.
import browser
import router
import widgets/dialog
import widgets/toasts
import ./export
import ./planner
import ./season { Season }

pub action copy_link() {
  skip if running

  (page_address, _) = browser.window.location.href.cut('#')
  if await Clipboard.write("{page_address}#{export.fragment(planner.current)}") {
    toasts.show("A link to this season has been copied.", kind: :success)
  } else {
    toasts.show("This browser wouldn't copy the link.", kind: :error)
  }
}

pub fn download() {
  Files.download(File([export.spreadsheet(planner.forecast)], "daily-sales.csv"))
}

// The question is drawn here, since `dialog.confirm` withdraws its own when the address changes.
pub view LinkOpener() {
  var offered: Season? = none

  task watch_address {
    restart on router.url

    if not router.fragment().starts_with(export.link_prefix) { return }
    match export.from_fragment(router.fragment()) {
      none => toasts.show("That link is damaged, so it wasn't opened.", kind: :error)
      some(shared) if planner.has_saved and shared != planner.settled => @offered = shared
      some(shared) => planner.change(shared)
    }

    // If the season stayed in the address, a reload would open it again over later work.
    router.replace("#")
  }

  fn accept() {
    if @offered.take() is some(shared) { planner.change(shared) }
  }

  if @offered is not none {
    <dialog.AlertDialog class="confirm" aria-labelledby="shared-title" on.close={@offered = none}>
      <h2 id="shared-title">"Open the shared season?"</h2>
      <p>"It will replace the one that's saved in this browser."</p>
      <div class="confirm-buttons">
        <button on.click={@offered = none}>"Keep mine"</button>
        <button class="primary" on.click={accept()}>"Open it"</button>
      </div>
    </dialog.AlertDialog>
  }
}
