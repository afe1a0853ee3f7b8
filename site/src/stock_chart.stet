// What happens to the shipment: the stock that's left, and who buys it each day.
import ./calendar { Day }
import ./forecasting { Forecast, SalesDay }
import ./frame { Frame }
import ./labels { Label }
import ./money { dollars }
import ./planner
import ./plot { ClosedDays, Drawing, GridLine, Pin, Plot, Weeks }

// The two plots share their days, so this frame also serves for pointing at either.
live stock_area = frame.over_season(planner.current.shipment.units)

pub view StockChart() {
  var pointed_at: Day? = none

  fn point(event: PointerEvent) {
    @pointed_at = @stock_area.point_of(event).x.to_int_clamped(0, calendar.last_day)
  }

  <section class="panel stock">
    <header>
      <hgroup>
        <h2>"Stock and daily sales"</h2>
        <p class="readout">
          if @pointed_at is some(day) {
            {describe(day, planner.forecast)}
          } else {
            "Point at a day to read it."
          }
        </p>
      </hgroup>
    </header>
    <div class="plots">
      <StockLeft/>
      <DailySales/>
      <div
        class="pointing"
        role="presentation"
        on.pointermove={point(event)}
        on.click={point(event)}
        on.pointerleave={@pointed_at = none}
      >
        if @pointed_at is some(day) {
          <div class="cursor" style.left="{@stock_area.percent_across(F64(day))}%"></div>
        }
      </div>
    </div>
    <ul class="legend">
      for part in Part.all {
        if part != :actual or planner.forecast.today > 0 { <li class={part.name}>{part.label}</li> }
      }
    </ul>
  </section>
}

fn describe(day: Day, forecast: Forecast) -> Text {
  sales = forecast.days[day]
  waited = sales.sold.waited()
  var text = "{calendar.label(day)} at {dollars(sales.price)}: {sales.units().with_commas()} sold"
  if day < forecast.today { text += " (actual)" }
  if waited > 0 { text += " ({waited.with_commas()} had waited)" }
  if sales.turned_away() > 0 { text += ", {sales.turned_away().with_commas()} turned away" }
  "{text}, {sales.left.with_commas()} left"
}

view StockLeft() {
  live units = planner.current.shipment.units

  <Plot frame={@stock_area} class="stock-left">
    <Weeks has_dates={false}/>
    <ClosedDays frame={@stock_area}/>
    <GridLine frame={@stock_area} y={0} label="0"/>
    <GridLine frame={@stock_area} y={@units} label={@units.with_commas()}/>
    <Drawing frame={@stock_area} label="The units in stock at the end of each day">
      <path class="under-stock" d="{stock_line(planner.forecast)} V 0 H 0 Z"/>
      <path class="stock-line" d={stock_line(planner.forecast)}/>
    </Drawing>
    if planner.forecast.sold_out_on() is some(day) {
      <Ending frame={@stock_area} x={day + 1} y={0} label="Sold out {calendar.label(day)}"/>
    } else {
      left = planner.forecast.left
      <Ending frame={@stock_area} x={calendar.days} y={left} label="{left.with_commas()} left"/>
    }
  </Plot>
}

fn stock_line(forecast: Forecast) -> Text {
  var path = "M 0 {forecast.sold + forecast.left}"
  for day, sales in forecast.days { path += " L {day + 1} {sales.left}" }
  path
}

view Ending(frame: Frame, x: Int, y: Int, label: Str) {
  <Pin frame={frame} x={F64(x)} y={F64(y)}>
    <span class="flagpole" class.tall={y == 0}>
      <span class="ending" class.near-end={Label.stock_flag.would_stick_out(x)}>{label}</span>
    </span>
  </Pin>
}

// The parts of a day's bar, from the bottom up.
table Part    | label: Str {
  actual      | "Actually sold"
  walked_in   | "Bought at once"
  came_back   | "Came back when they could afford it"
  held_out    | "Held out for a cut"
  turned_away | "Found it sold out"
}

fn Part.count(self, sales: SalesDay) -> Int {
  match self {
    :actual => sales.sold.actual
    :walked_in => sales.sold.walked_in
    :came_back => sales.sold.came_back
    :held_out => sales.sold.held_out
    :turned_away => sales.turned_away()
  }
}

// One part of every day's bar, as a single shape.
fn Part.bars(self, days: [SalesDay], top: Int) -> Text {
  var path = ""
  for day, sales in days {
    base = Part.all[..Int(self)].sum(below => below.count(sales))
    height = min(@count(sales), top - base)
    if height > 0 { path += "M {day}.1 {base} v {height} h 0.8 V {base} Z " }
  }

  path
}

view DailySales() {
  live days = planner.forecast.days

  // A crowd that comes back to an empty shelf would flatten every other bar. So it's cut off at the
  // top of the chart, and given a number.
  live tallest = @days.map(day => max(day.units(), day.wanted.walked_in)).max() else 0
  live spacing = frame.grid_spacing(@tallest)
  live area = frame.over_season(2 * @spacing)

  <Plot frame={@area} class="daily-sales">
    <Weeks/>
    <ClosedDays frame={@area} has_label={false}/>
    for line in 0..=2 {
      <GridLine frame={@area} y={line * @spacing} label={(line * @spacing).with_commas()}/>
    }
    <Drawing frame={@area} label="The buyers on each day">
      for part in Part.all {
        <path class="bars {part.name}" d={part.bars(@days, 2 * @spacing)}/>
      }
    </Drawing>
    for day, sales in @days key day {
      if sales.wanted.total() > 2 * @spacing {
        <Pin frame={@area} x={F64(day) + 0.5} y={@area.top}>
          <span class="overflow">"↑{sales.wanted.total().with_commas()}"</span>
        </Pin>
      }
    }
  </Plot>
}
