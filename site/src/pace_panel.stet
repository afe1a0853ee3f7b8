// How actual sales compare with the forecast, and the button that scales the traffic to them.
import widgets/toasts
import ./pace
import ./planner
import ./shoppers { max_traffic }

live so_far = pace.of(planner.current)
live matched = pace.matched(planner.current)

pub view PacePanel() {
  <section class="panel pace" tabindex="-1">
    <header><h2>"Pace"</h2></header>
    <dl class="sum">
      <div><dt>"Sold on closed days"</dt><dd>{@so_far.sold.with_commas()}</dd></div>
      <div><dt>"Buyers expected on them"</dt><dd>{@so_far.expected.with_commas()}</dd></div>
      <div><dt>"Pace"</dt><dd>{@so_far.percentage()}</dd></div>
    </dl>
    <button disabled={@matched is none} on.click={match_traffic()}>"Match traffic to sales"</button>
    <small class="muted">
      if @matched is not none {
        "This scales all eight weeks by the pace, so it blames traffic for the whole miss."
      } else if @so_far.sold == planner.current.shipment.units {
        "Actual sales have used up the shipment."
      } else {
        "This needs some actual sales, on days when buyers were expected."
      }
    </small>
  </section>
}

fn match_traffic() {
  found = copy @matched else return
  planner.change(found.season)

  // The change isn't made if another tab has got there first.
  if found.is_capped and planner.settled == found.season {
    toasts.show("Some weeks were capped at {max_traffic.with_commas()} shoppers.", kind: :warning)
  }
}
