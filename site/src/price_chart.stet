// The staircase of prices over the season.
import ./calendar { Day }
import ./frame
import ./money { Usd, dollars }
import ./planner
import ./plot { Drawing, GridLine, Pin, Plot, Weeks }
import ./staircase { Staircase, Step }

// The chart's units are days and cents.
const area = frame.over_season(money.highest_price.units, bottom: money.lowest_price.units)

pub view PriceChart() {
  live stairs = planner.current.stairs

  <section class="panel prices">
    <header>
      <hgroup>
        <h2>"Price staircase"</h2>
        <p>"The price on each day of the season."</p>
      </hgroup>
    </header>
    <Plot frame={area}>
      <Weeks/>
      for price in 40..=200 by 40 {
        <GridLine frame={area} y={price * 100} label="${price}"/>
      }
      <Drawing frame={area} label="The price on each day">
        <path class="under-stairs" d="{outline(@stairs)} V {area.bottom} H 0 Z"/>
        <Floor price={@stairs.rules.floor}/>
        if planner.forecast.sold_out_on() is some(day) { <EmptyShelf after={day}/> }
        <path class="stairs" d={outline(@stairs)}/>
      </Drawing>
      <Holiday day={calendar.black_friday} name="Black Friday"/>
      <Holiday day={calendar.christmas} name="Christmas"/>
      for index, step in @stairs.steps key index { <StepMarker step={step}/> }
    </Plot>
  </section>
}

fn outline(stairs: Staircase) -> Text {
  var path = "M 0 {stairs.steps[0].price.units}"
  for step in stairs.steps[1..] { path += " H {step.day} V {step.price.units}" }
  "{path} H {calendar.days}"
}

view Floor(price: Usd) {
  <rect
    class="under-floor"
    y={area.bottom}
    width={area.right}
    height={F64(price.units) - area.bottom}
  />
  <path class="floor" d="M 0 {price.units} H {area.right}"/>
}

// Fades the days when there's nothing left to sell, whatever the price.
view EmptyShelf(after: Day) {
  <rect
    class="empty-shelf"
    x={after + 1}
    y={area.bottom}
    width={calendar.last_day - after}
    height={area.height()}
  />
  <path class="sell-out" d="M {after + 1} {area.bottom} V {area.top}"/>
}

view Holiday(day: Day, name: Str) {
  <Pin frame={area} x={F64(day) + 0.5} y={area.bottom}>
    <span class="holiday">{name}</span>
  </Pin>
}

view StepMarker(step: Step) {
  <Pin frame={area} x={F64(step.day)} y={F64(step.price.units)}>
    <span class="ticket" class.near-end={step.day > 50}>{dollars(step.price)}</span>
  </Pin>
}
