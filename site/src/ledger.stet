// A season's sales, with a line for each step of the staircase.
must not panic

import ./calendar
import ./forecasting { Forecast, SalesDay, forecast_of }
import ./money { Price, Usd }
import ./season { Season }
import ./shoppers
import ./staircase { Staircase }

// `waited` is how many of the units went to shoppers who had come back for this price.
pub data Line { price: Price, units: Int, waited: Int, revenue: Usd }

// A staircase never repeats a price, so each run of days at one price is one step.
pub fn lines(forecast: Forecast) -> List<Line> {
  spec days = forecast.days
  claim result.sum(line => line.units) == days.sum(day => day.units())
  claim result.sum(line => line.revenue) == days.sum(day => day.price * day.units())
  claim every line in result { line.revenue == line.price * line.units }
  claim every stairs: Staircase {
    if is_priced_by(days, stairs) {
      result.size == stairs.steps.size and are_own_lines(result, stairs, days)
    }
  }

  var lines = List<Line>()
  for at, day in forecast.days {
    invariant every line in lines {
      0 <= line.waited <= line.units <= at * shoppers.max_crowd
        and line.revenue == line.price * line.units
    }

    invariant every stairs: Staircase {
      if is_priced_by(days, stairs) {
        lines.size == (if at == 0 { 0 } else { stairs.index_on(at - 1) + 1 })
          and are_own_lines(lines, stairs, days[..at])
      }
    }

    if lines.last()?.price != day.price {
      lines.push(Line { price: day.price, units: 0, waited: 0, revenue: 0 })
    }

    edit line = lines[lines.size - 1]
    line.units += day.units()
    line.waited += day.sold.waited()
    line.revenue += day.revenue()
  }

  lines
}

spec fn is_priced_by(days: [SalesDay], stairs: Staircase) -> Bool {
  days.size == calendar.days
    and every i in 0..calendar.days { days[i].price == stairs.step_on(i).price }
}

spec fn are_own_lines(lines: [Line], stairs: Staircase, days: [SalesDay]) -> Bool {
  lines.size <= stairs.steps.size and every i, line in lines {
    step = stairs.steps[i]
    own = days[min(step.day, days.size)..min(stairs.end_of(i), days.size)]
    line.price == step.price
      and line.units == own.sum(day => day.units())
      and line.waited == own.sum(day => day.sold.held_out + day.sold.came_back)
  }
}

// A season's ledger has a line for each step, in order, with its price and its own days' sales.
pub proof fn has_a_line_for_each_step(season: Season) {
  spec days = forecast_of(season).days
  spec found = lines(forecast_of(season))
  claim found.size == season.stairs.steps.size
  claim every i, step in season.stairs.steps {
    own = days[step.day..season.stairs.end_of(i)]
    found[i].price == step.price
      and found[i].units == own.sum(day => day.units())
      and found[i].waited == own.sum(day => day.sold.held_out + day.sold.came_back)
  }
}
