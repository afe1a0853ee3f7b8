// The page's state: the season that's being planned, which is saved in the browser.
import storage
import ./presets

live store = storage.slot("season", presets.early_cuts())

pub live current = @store.value
pub live forecast = @current.forecast()
pub live waiting_bill = @current.waiting_bill()
