// A season's sales, with a line for each step of the staircase.
import ./money { Price, Usd }
import ./season { SalesDay }

// `waited` is how many of the units went to shoppers who had come back for this price.
pub data Line { price: Price, units: Int, waited: Int, revenue: Usd }

// A staircase never repeats a price, so each run of days at one price is one step.
pub fn lines(days: [SalesDay]) -> List<Line> {
  claim result.sum(line => line.units) == days.sum(day => day.units())
  claim result.sum(line => line.revenue) == days.sum(day => day.price * day.units())
  claim every line in result { line.revenue == line.price * line.units }

  var lines = List<Line>()
  for day in days {
    if lines.last()?.price != day.price {
      lines.push(Line { price: day.price, units: 0, waited: 0, revenue: 0 })
    }

    edit line = lines[lines.size - 1]
    line.units += day.units()
    line.waited += day.sold.came_back + day.sold.held_out
    line.revenue += day.revenue()
  }

  lines
}
