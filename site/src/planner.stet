// The page's state: the season that's being planned.
import ./presets

pub var current = presets.early_cuts()
pub live forecast = @current.forecast()
pub live waiting_bill = @current.waiting_bill()
