// The demand curve, drawn beside the staircase and against the same prices.
import ./demand { Curve, Knot }
import ./frame
import ./gesture
import ./handle { Handle }
import ./money { Price }
import ./planner
import ./plot { Drawing, Pin, Plot, PriceLines }
import ./staircase { Staircase }

// The chart's units are percents of shoppers, and cents.
const area = frame.against_prices(100)

pub view DemandChart() {
  live curve = planner.current.market.curve
  live stairs = planner.current.stairs

  <section class="panel demand">
    <header>
      <hgroup>
        <h2>"Who would pay it?"</h2>
        <p>
          "Drag the demand curve's dots" <span class="with-mouse">", or sketch a new one"</span> "."
        </p>
      </hgroup>
    </header>
    <Plot frame={area} pen={:curve}>
      <PriceLines frame={area}/>
      for percent in 0..=100 by 25 {
        <Pin frame={area} x={F64(percent)} y={area.bottom}>
          <span class="tick">"{percent}%"</span>
        </Pin>
      }
      <Drawing frame={area} label="The share of shoppers who would pay each price">
        <path class="under-curve" d="{outline(@curve)} H 0 V {area.bottom} Z"/>
        <path class="won" d={shoppers_won(@curve, @stairs)}/>
        <path class="curve" d={outline(@curve)}/>
      </Drawing>
      for index, step in @stairs.steps key index {
        <Reach curve={@curve} price={step.price} is_held={gesture.held_grip?.step() == index}/>
      }
      for knot in 0..demand.knots { <KnotMarker curve={@curve} knot={knot}/> }
    </Plot>
  </section>
}

fn outline(curve: Curve) -> Text {
  points =
    List.filled_by(demand.knots, knot => "{curve.percents[knot]} {demand.price_at(knot).units}")
  "M {points.join(" L ")}"
}

fn percent_at(curve: Curve, price: Price) -> F64 {
  100.0 * F64(curve.share_at(price)) / F64(demand.whole_share)
}

// The staircase again, under the curve. Each step is as wide as the shoppers whom it wins over.
fn shoppers_won(curve: Curve, stairs: Staircase) -> Text {
  var path = "M 0 {area.bottom}"
  for step in stairs.steps {
    path += " V {step.price.units} H {percent_at(curve, step.price).to_fixed(2)}"
  }

  "{path} V {area.bottom} Z"
}

// Past this share the curve would run under a label at the right, so that goes to the left.
const most_percent_left_of_label = 60.0

// Says how many shoppers would pay a step's price.
view Reach(curve: Curve, price: Price, is_held: Bool) {
  live percent = percent_at(curve, price)

  <div class="guide" class.held={is_held} style.bottom="{area.percent_up(F64(price.units))}%">
    <span class="reach" class.crowded={@percent > most_percent_left_of_label}>
      "{@percent.to_fixed(1)}% at {money.dollars(price)}"
    </span>
  </div>
}

view KnotMarker(curve: Curve, knot: Knot) {
  live percent = curve.percents[knot]
  live price = demand.price_at(knot)

  <Pin frame={area} x={F64(@percent)} y={F64(@price.units)}>
    <Handle
      grip={:knot(knot)}
      label="Share who would pay {money.dollars(@price)}"
      value={@percent}
      most={100}
      reading="{@percent}%"
    />
    <span class="knot-reading" aria-hidden="true">"{@percent}%"</span>
  </Pin>
}
