// The staircase of prices over the season.
import ./calendar { Day }
import ./cut_adder { AddButton, Offer, OpenSpace }
import ./cut_shifter { ShiftButtons }
import ./frame
import ./handle { Handle }
import ./heat_map { HeatMap }
import ./labels { Label }
import ./money { Usd, dollars }
import ./planner
import ./plot { ClosedDays, Drawing, Pin, Plot, PriceLines, Weeks }
import ./staircase { Staircase }
import ./step_marker { StepEdges, StepMarker }

const area = frame.prices

pub view PriceChart() {
  live stairs = planner.current.stairs

  <section class="panel prices">
    <header>
      <h2>"Price staircase"</h2>
      <AddButton/>
      <div class="row"><ShiftButtons/></div>
      <p
        class="hints"
        class.holding={heat_map.shown_for is not none}
        class.refusing={cut_shifter.refusal is not none}
      >
        <span class="at-rest">
          if planner.settled.is_over() {
            "Every day is closed, so every step is locked."
          } else {
            "Drag a step" <span class="with-mouse">", or click under one to add a cut"</span> "."
          }
          if planner.suggestion is not none { " The green dashes are the suggestion." }
        </span>
        <span class="while-held">
          "The cells are where this step may go. The greener the cell, the more margin it adds."
        </span>
        <span class="danger" role="status">{cut_shifter.refusal else ""}</span>
      </p>
    </header>
    <Plot frame={area}>
      <Weeks/>
      <ClosedDays frame={area}/>
      <PriceLines frame={area}/>
      <Drawing frame={area} label="The price on each day">
        <path class="under-stairs" d="{outline(@stairs)} V {area.bottom} H 0 Z"/>
        <Floor price={@stairs.rules.floor}/>
        if planner.forecast.sold_out_on() is some(day) { <EmptyShelf after={day}/> }
        if heat_map.shown_for is some(index) {
          <HeatMap index={index}/>
        } else if not planner.is_changing and planner.suggestion is some(best) {
          <path class="suggested" d={outline(best.stairs)}/>
        }
        <path class="stairs" d={outline(@stairs)}/>
        <OpenSpace/>
        for index in 0..@stairs.steps.size { <StepEdges stairs={@stairs} index={index}/> }
      </Drawing>
      <Offer/>
      <FloorMarker price={@stairs.rules.floor}/>
      if planner.forecast.sold_out_on() is some(day)
          and not Label.sold_out.would_stick_out(day + 1) {
        <Pin frame={area} x={F64(day + 1)} y={area.top}>
          <span class="no-stock">"Sold out"</span>
        </Pin>
      }
      <Holiday day={calendar.black_friday} name="Black Friday"/>
      <Holiday day={calendar.christmas} name="Christmas"/>
      for index, step in @stairs.steps key index { <StepMarker index={index} step={step}/> }
    </Plot>
  </section>
}

fn outline(stairs: Staircase) -> Text {
  var path = "M 0 {stairs.steps[0].price.units}"
  for step in stairs.steps[1..] { path += " H {step.day} V {step.price.units}" }
  "{path} H {calendar.days}"
}

view Floor(price: Usd) {
  <rect
    class="under-floor"
    y={area.bottom}
    width={area.right}
    height={F64(price.units) - area.bottom}
  />
  <path class="floor" d="M 0 {price.units} H {area.right}"/>
}

// Fades the days when there's nothing left to sell, whatever the price.
view EmptyShelf(after: Day) {
  <rect
    class="empty-shelf"
    x={after + 1}
    y={area.bottom}
    width={calendar.last_day - after}
    height={area.height()}
  />
  <path class="sell-out" d="M {after + 1} {area.bottom} V {area.top}"/>
}

view Holiday(day: Day, name: Str) {
  <Pin frame={area} x={F64(day) + 0.5} y={area.bottom}>
    <span class="holiday">{name}</span>
  </Pin>
}

// A lower floor leaves its label no room between the line and the foot of the chart.
const lowest_floor_over_label: Usd = 50

view FloorMarker(price: Usd) {
  <Pin frame={area} x={6.0} y={F64(price.units)} class="floor-marker">
    <span class="floor-label" class.above={price < lowest_floor_over_label}>
      "Floor {dollars(price)}"
    </span>
    <Handle
      grip={:floor}
      label="Floor line"
      value={price.units}
      most={planner.current.highest_floor().units}
      reading={dollars(price)}
    />
  </Pin>
}
