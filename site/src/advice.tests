import ./presets { Preset }
import ./samples { OpenedParts, SeasonParts, needless_cut, season_of }

test "scarce stock is best kept from the cut altogether" {
  // All 500 would sell at $200 by New Year, and any cut before then sells some for less.
  best = suggest(needless_cut()) else panic("dropping the cut helps")
  expect best.change == :remove(1) and best.gain == Usd.units(100 * (500 - 186) * 40)
}

test "there's no advice when everything sells at the highest price" {
  expect suggest(season_of([(0, 200)], units: 500)) is none
}

test "a glut is cut to the floor itself, though lower would pay" {
  rules = staircase.Rules { floor: 151.25, min_days: 7 }
  var season = season_of([(0, 200)], units: 20_000, rules: rules)
  season.shipment.clearance = 0
  expect suggest(season)?.change == :move(0, Step { day: 0, price: 151.25 })
}

test "a cut can be moved past another when there's no room to add one" {
  var season = Preset.too_deep.season()
  last_cuts = [52, 53, 54, 55].map(day => Step { day, price: Usd.units(100 * (140 - day)) })
  rules = staircase.Rules { floor: 75, min_days: 1 }
  season.stairs = Staircase.of(season.stairs.steps + last_cuts, rules) else panic("seven cuts fit")

  best = suggest(season) else panic("an early cut helps")
  expect best.stairs.steps.map(step => step.day) == [0, 1, 18, 49, 52, 53, 54, 55]
}

test "a move past another cut gives way to any other change that earns as much" {
  // With shoppers in just one week, the first cut does nothing, and could stand in for any other.
  (week, last_price, expected, place) = each(
    (
      7,
      Price(180),
      Change.move(2, Step { day: 17, price: 124.99 }),
      Step { day: 49, price: 124.99 },
    ),
    (
      6,
      Price(150),
      Change.add(3, Step { day: 49, price: 104.99 }),
      Step { day: 49, price: 104.99 },
    ),
  )
  var season = season_of([(0, 200), (10, 190), (20, last_price)], units: 20_000)
  season.market.traffic = List.filled_by(8, other => if other == week { 700 } else { 0 })

  best = suggest(season) else panic("a deeper cut helps")
  passed = season.stairs.after(:move(1, place)) else panic("there's room after the last cut")
  expect margin_with(season, passed) == margin_with(season, best.stairs)
  expect best.change == expected
}

// Every single change that leaves the steps in their order, from the one that's preferred in a tie.
fn orderly_changes(stairs: Staircase) -> List<Staircase> {
  steps = stairs.steps
  var lists = List.filled_by(steps.size, i => steps[..i] + steps[i + 1..])
  prices = ladder.prices_for(stairs)
  for replaced in [1, 0] {
    for i in 0..=steps.size - replaced {
      (before, after) = (steps[..i], steps[i + replaced..])
      for day in (before.last()?.day else 0)..(after.first()?.day else calendar.days) {
        for price in prices { lists.push(before + [Step { day, price }] + after) }
      }
    }
  }

  lists.filter_map(list => Staircase.of(list, stairs.rules))
}

test "the steps stay in their order unless passing one earns more" (parts: SeasonParts) {
  season = parts.build()
  best = suggest(season) else return
  orderly = orderly_changes(season.stairs)
  if orderly.first_where(other => margin_with(season, other) >= margin_of(season) + best.gain)
      is some(as_good) {
    expect best.stairs == as_good
  }
}

test "the suggestion is the best change that leaves the past alone" {
  opening = Preset.too_deep.season()
  expect suggest(opening)?.stairs.steps.any(step => step.day == 5) == true

  best = suggest(opening.with_sales([6, 6, 6, 6, 6, 6, 6, 7, 5, 5, 6, 5, 5, 5]))
    else panic("a change still helps")
  expect best.change == :move(2, Step { day: 23, price: 134.99 }) and best.gain == 8285
}

test "a cut may be suggested for today, but nothing once the season is over" {
  var season = season_of([(0, 200)], units: 20_000)
  season.shipment.clearance = 0
  expect suggest(season.with_sales(List.filled(55, 0)))?.change
    is some(:add(1, Step { day: 55, .. }))
  expect suggest(season.with_sales(List.filled(56, 0))) is none
}

test "no suggestion changes what a closed day sold or earned" (parts: OpenedParts) {
  season = parts.build()
  best = suggest(season) else return
  then = forecast_of(Season { ..season, stairs: best.stairs })
  expect then.days[..season.today()] == forecast_of(season).days[..season.today()]
  expect then.margin == margin_of(season) + best.gain
}
