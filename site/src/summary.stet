// The season's headline figures, which stay in sight while the planner works.
import ./calendar
import ./forecasting { margin_of }
import ./money { dollars, signed }
import ./planner
import ./waiting_cost

pub view Summary() {
  live forecast = planner.forecast
  live shipment = planner.current.shipment
  live difference = @forecast.margin - margin_of(planner.settled)
  live holdouts = waiting_cost.billed_holdouts(planner.current)

  <dl class="summary">
    <div class="margin" class.loss={@forecast.margin < 0}>
      <dt>"Margin"</dt>
      <dd>{dollars(@forecast.margin)}</dd>
      if planner.is_changing {
        <dd class="difference" class.worse={@difference < 0}>
          "{signed(@difference)} from this move"
        </dd>
      } else {
        <dd>"on {dollars(@forecast.revenue)} of revenue"</dd>
      }
    </div>
    <div class="sell-out">
      <dt>"Stock runs out"</dt>
      if @forecast.sold_out_on() is some(day) {
        <dd>{calendar.label(day)}</dd>
        <dd>"{@forecast.turned_away().with_noun("buyer", "buyers")} turned away"</dd>
      } else {
        <dd>"Never"</dd>
        <dd>"it outlasts the season"</dd>
      }
    </div>
    <div class="leftovers">
      <dt>"Left at New Year"</dt>
      <dd>{@forecast.left.with_noun("unit", "units")}</dd>
      <dd>"{@forecast.sold.with_commas()} of {@shipment.units.with_commas()} sold"</dd>
    </div>
    <div class="waiting">
      <dt>"Cost of waiting shoppers"</dt>
      <dd>{dollars(planner.waiting_bill.holdout_cost)}</dd>
      if @forecast.today == 0 {
        <dd>"{@holdouts.with_commas()} held out and paid less"</dd>
      } else {
        <dd>"Open days only: {@holdouts.with_commas()} held out"</dd>
      }
    </div>
  </dl>
}
