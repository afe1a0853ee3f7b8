import ./forecasting { forecast_of }
import ./money { Usd }
import ./samples { OpenedParts, SeasonParts, round_season, slow_season }

test "any season comes back from its link" (parts: SeasonParts) {
  expect from_fragment(fragment(parts.build())) == parts.build()
}

test "closed days come back from a link" (parts: OpenedParts) {
  expect from_fragment(fragment(parts.build())) == parts.build()
}

test "a link that has already been sent to someone still opens" {
  sent = [
    "season-eyJzaGlwbWVudCI6eyJ1bml0cyI6MjAwMCwiY29zdCI6NzAuMDAsImNsZWFyYW5jZSI6MzAuMDB9LCJtY",
    "XJrZXQiOnsidHJhZmZpYyI6WzcwMCw3MDAsNzAwLDcwMCw3MDAsNzAwLDcwMCw3MDBdLCJjdXJ2ZSI6eyJwZXJjZ",
    "W50cyI6WzkwLDgwLDcwLDYwLDUwLDQwLDMwLDIwLDEwXX0sIndhaXRpbmciOnsiY29tZV9iYWNrIjo1MCwiaG9sZ",
    "F9vdXQiOjIwLCJkYXlzIjo3fX0sInN0YWlycyI6eyJzdGVwcyI6W3siZGF5IjowLCJwcmljZSI6MjAwLjAwfSx7I",
    "mRheSI6MjAsInByaWNlIjoxNjAuMDB9LHsiZGF5Ijo0MCwicHJpY2UiOjEyMC4wMH1dLCJydWxlcyI6eyJmbG9vc",
    "iI6ODAuMDAsIm1pbl9kYXlzIjo3fX19",
  ]
  expect from_fragment(sent.join("")) == round_season()
}

test "a link that has been edited to break a rule is refused" {
  (honest, edited) = each(
    (`"floor":80.00`, `"floor":130.00`),
    (`"min_days":7`, `"min_days":21`),
    ("[90,80,", "[70,80,"),
    ("[700,", "["),
    (`"units":2000`, `"units":-1`),
    ("[90,80,", "[80,"),
    (`"day":0`, `"day":1`),
    (`"day":40`, `"day":56`),
    (`"price":160.00`, `"price":160.005`),
    (`"hold_out":20`, `"hold_out":101`),
    (`"days":7`, `"days":29`),
  )
  text = json.encode(round_season())
  expect text.contains(honest)
  expect from_fragment(link_prefix + codec.base64_url(text.replace(honest, edited))) is none
}

test "a link whose closed days don't fit its season is refused" {
  (honest, edited) = each(
    (`"units":1600`, `"units":61`),
    (`"sold":6`, `"sold":-6`),
    (`{"day":0,"price":189.99}`, `{"day":0,"price":184.99}`),
    (`"awaited":{"day":18`, `"awaited":{"day":13`),
    (`"awaited":{"day":18,"price":149.99`, `"awaited":{"day":18,"price":189.99`),
  )
  text = json.encode(slow_season())
  expect text.contains(honest)
  expect from_fragment(link_prefix + codec.base64_url(text.replace(honest, edited))) is none
}

test "a link can't close a 57th day" {
  text = json.encode(round_season().with_sales(List.filled(56, 0)))
  longer = text.replace("}]}", `},{"sold":0,"price":120.00}]}`)
  expect json.try_decode<Season>(text) is not none and longer.ends_with(`120.00}]}`)
  expect longer != text and from_fragment(link_prefix + codec.base64_url(longer)) is none
}

test "the rows of closed days are actual, and the rest are forecast from the stock that's left" {
  rows = spreadsheet(forecast_of(slow_season())).lines()
  expect rows[14] == "2027-11-19,189.99,4,0,0,0,759.96,1538,actual"
  expect rows[15].ends_with(",forecast")
  expect rows[19] == "2027-11-24,149.99,120,50,32,0,17998.80,1372,forecast"
}

test "the sell-out day's row counts only the waiters who were served, and the rest as turned away" {
  // Of that day's 162 buyers, 42 held out and 70 came back.
  (stock, row) = each(
    (30, "2027-12-16,120.00,30,0,30,132,3600.00,0,forecast"),
    (50, "2027-12-16,120.00,50,8,42,112,6000.00,0,forecast"),
  )
  expect spreadsheet(forecast_of(round_season(units: 186 + 642 + stock))).lines()[41] == row
}

test "any season's spreadsheet accounts for every unit and every cent" (parts: OpenedParts) {
  season = parts.build()
  var stock: Int = season.shipment.units, revenue: Usd = 0
  for day, row in spreadsheet(forecast_of(season)).lines()[1..] {
    [_, price, sold, _, _, _, takings, left, status] =
      row.split(',').list() else panic("a row is short")
    units = sold.to_int() else panic("that isn't a count")
    earned = (Usd.read(price) else panic("that isn't a price")) * units
    stock -= units
    revenue += earned
    expect Usd.read(takings) == earned and left.to_int() == stock
    expect status == if day < season.today() { "actual" } else { "forecast" }
  }

  expect stock == forecast_of(season).left and revenue == forecast_of(season).revenue
}
