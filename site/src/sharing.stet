// Copies a link to the season, opens one that someone has sent, and downloads the daily sales.
import browser
import router
import widgets/toasts
import ./export
import ./opening
import ./planner

pub action copy_link() {
  skip if running

  (page_address, _) = browser.window.location.href.cut('#')
  if await Clipboard.write("{page_address}#{export.fragment(planner.current)}") {
    toasts.show("A link to this season has been copied.", kind: :success)
  } else {
    toasts.show("This browser wouldn't copy the link.", kind: :error)
  }
}

pub fn download() {
  Files.download(File([export.spreadsheet(planner.forecast)], "daily-sales.csv"))
}

task open_link {
  restart on router.url

  if not router.fragment().starts_with(export.link_prefix) { return }
  match export.from_fragment(router.fragment()) {
    none => toasts.show("That link is damaged, so it wasn't opened.", kind: :error)
    some(shared) => opening.open("the shared season", shared)
  }

  // If the season stayed in the address, a reload would open it again over later work.
  router.replace("#")
}
