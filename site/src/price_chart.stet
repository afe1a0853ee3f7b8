// The staircase of prices over the season.
import icons { Icon }
import ./calendar { Day }
import ./frame { Point }
import ./handle { Handle, grab }
import ./heat_map { HeatMap }
import ./money { Usd, dollars }
import ./new_cuts { NewCut }
import ./planner
import ./plot { Drawing, GridLine, Pin, Plot, Weeks }
import ./staircase { Staircase, Step }
import ./wording { step_name }

// The chart's units are days and cents.
const area = frame.over_season(money.highest_price.units, bottom: money.lowest_price.units)

pub view PriceChart() {
  var pointer: Point? = none
  live stairs = planner.current.stairs

  <section class="panel prices">
    <header>
      <hgroup>
        <h2>"Price staircase"</h2>
        <p class="hints" class.holding={planner.held?.step() is not none}>
          <span>
            "Drag a step, or click under one to add a cut. The green dashes are the suggestion."
          </span>
          <span>
            "The cells are where this step may go. The greener the cell, the more margin it adds."
          </span>
        </p>
      </hgroup>
      <AddButton/>
    </header>
    <Plot frame={area}>
      <Weeks/>
      for price in 40..=200 by 40 {
        <GridLine frame={area} y={price * 100} label="${price}"/>
      }
      <Drawing frame={area} label="The price on each day">
        <path class="under-stairs" d="{outline(@stairs)} V {area.bottom} H 0 Z"/>
        <Floor price={@stairs.rules.floor}/>
        if planner.forecast.sold_out_on() is some(day) { <EmptyShelf after={day}/> }
        if planner.before_drag is some(season) and planner.held?.step() is some(index) {
          <HeatMap season={season} index={index}/>
        } else if not planner.is_changing and planner.suggestion is some(best) {
          <path class="suggested" d={outline(best.stairs)}/>
        }
        <path class="stairs" d={outline(@stairs)}/>
        <rect
          class="open-space"
          y={area.bottom}
          width={area.right}
          height={area.height()}
          on.pointerdown={add_cut_at(event)}
          on.pointermove={@pointer = if event.touch { none } else { area.point_of(event) }}
          on.pointerleave={@pointer = none}
        />
        for index in 0..@stairs.steps.size { <StepEdges stairs={@stairs} index={index}/> }
      </Drawing>
      if planner.held is none
          and @pointer is some(point)
          and new_cuts.at(@stairs, point) is some(cut) {
        <Offer step={cut.step}/>
      }
      <FloorMarker price={@stairs.rules.floor}/>
      <Holiday day={calendar.black_friday} name="Black Friday"/>
      <Holiday day={calendar.christmas} name="Christmas"/>
      for index, step in @stairs.steps key index { <StepMarker index={index} step={step}/> }
    </Plot>
  </section>
}

view AddButton() {
  live cut = new_cuts.anywhere(planner.settled.stairs)

  fn add() {
    NewCut { index, step } = @cut else return
    planner.change_step(:add(index, step))
  }

  <button
    class="small"
    disabled={@cut is none}
    title={if @cut is none { "There's no room for another cut." } else { none }}
    on.click={add()}
  >
    <Icon name={icons.plus}/>"Add a cut"
  </button>
}

// A finger on the open chart is left to scroll the page.
fn add_cut_at(event: PointerEvent) {
  if event.touch or event.button != 0 { return }
  cut = new_cuts.at(planner.current.stairs, area.point_of(event)) else return
  planner.grab_new(cut, event.id)
}

// Shows the cut that a click would add.
view Offer(step: Step) {
  <Pin frame={area} x={F64(step.day)} y={F64(step.price.units)}>
    <span class="offer-dot"><Icon name={icons.plus}/></span>
    <span class="date offer">"{dollars(step.price)} on {calendar.label(step.day)}"</span>
  </Pin>
}

fn outline(stairs: Staircase) -> Text {
  var path = "M 0 {stairs.steps[0].price.units}"
  for step in stairs.steps[1..] { path += " H {step.day} V {step.price.units}" }
  "{path} H {calendar.days}"
}

view Floor(price: Usd) {
  <rect
    class="under-floor"
    y={area.bottom}
    width={area.right}
    height={F64(price.units) - area.bottom}
  />
  <path class="floor" d="M 0 {price.units} H {area.right}"/>
}

// Fades the days when there's nothing left to sell, whatever the price.
view EmptyShelf(after: Day) {
  <rect
    class="empty-shelf"
    x={after + 1}
    y={area.bottom}
    width={calendar.last_day - after}
    height={area.height()}
  />
  <path class="sell-out" d="M {after + 1} {area.bottom} V {area.top}"/>
}

view Holiday(day: Day, name: Str) {
  <Pin frame={area} x={F64(day) + 0.5} y={area.bottom}>
    <span class="holiday">{name}</span>
  </Pin>
}

// Wide, unseen lines over a step's tread and riser, by which it can be dragged along one axis.
view StepEdges(stairs: Staircase, index: Size) {
  step = stairs.steps.get(index) else return
  corner = "M {step.day} {step.price.units}"

  <path
    class="tread"
    d="{corner} H {stairs.end_of(index)}"
    on.pointerdown={grab(:tread(index), event)}
  />
  if index > 0 {
    <path
      class="riser"
      d="{corner} V {stairs.steps[index - 1].price.units}"
      on.pointerdown={grab(:riser(index), event)}
    />
  }
}

view StepMarker(index: Size, step: Step) {
  <Pin frame={area} x={F64(step.day)} y={F64(step.price.units)}>
    <span
      class="ticket"
      class.near-end={step.day > 50}
      on.pointerdown={grab(:corner(index), event)}
    >
      {dollars(step.price)}
    </span>
    if planner.held?.step() == index { <span class="date">{calendar.label(step.day)}</span> }
    <Handle
      grip={:corner(index)}
      on.keydown={if event.key is "Delete" | "Backspace" { planner.change_step(:remove(index)) }}
      label={step_name(index)}
      value={step.price.units}
      most={money.highest_price.units}
      reading="{dollars(step.price)} from {calendar.label(step.day)}"
    />
  </Pin>
}

view FloorMarker(price: Usd) {
  <Pin frame={area} x={1.5} y={F64(price.units)} class="floor-marker">
    <span class="floor-label">"Floor {dollars(price)}"</span>
    <Handle
      grip={:floor}
      label="Floor line"
      value={price.units}
      most={money.highest_price.units}
      reading={dollars(price)}
    />
  </Pin>
}
