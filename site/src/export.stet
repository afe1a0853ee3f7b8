// The ways that a season leaves the page: in a link, and as a spreadsheet.
must not panic

import codec
import csv
import json
import ./calendar
import ./forecasting { Forecast }
import ./season { Season }

pub const link_prefix = "season-"

// The part of a link after its "#".
pub fn fragment(season: Season) -> Text { link_prefix + codec.base64_url(json.encode(season)) }

// Reading checks every rule of the types, so a link can't bring in a season that breaks one.
pub fn from_fragment(text: Str) -> Season? {
  bytes = try codec.from_base64_exact(try text.strip_prefix(link_prefix), codec.base64_url_safe)
  json.try_decode<Season>(try bytes.utf8())
}

pub fn spreadsheet(forecast: Forecast) -> Text {
  var writer = csv.Writer.for_programs(',')
  writer.write_row([
    "Date", "Price", "Sold", "Came back", "Held out", "Turned away", "Revenue", "Left", "Status",
  ])
  for day, sales in forecast.days {
    writer.write_row([
      "{calendar.date(day)}",
      "{sales.price}",
      "{sales.units()}",
      "{sales.sold.came_back}",
      "{sales.sold.held_out}",
      "{sales.turned_away()}",
      "{sales.revenue()}",
      "{sales.left}",
      if day < forecast.today { "actual" } else { "forecast" },
    ])
  }

  writer.take_text()
}
