// How shoppers wait for a cut, and what that does to the margin.
import ./money { dollars, signed }
import ./planner
import ./shoppers { Waiting }

pub view WaitingPanel() {
  live waiting = planner.current.market.waiting
  live bill = planner.waiting_bill

  <section class="panel waiting-panel">
    <header><h2>"Shoppers who wait"</h2></header>
    <Slider
      class="came-back"
      name="Can't afford it yet, but come back"
      amount={@waiting.come_back}
      most={100}
      reading="{@waiting.come_back}%"
      on.slide={preview(Waiting { ..@waiting, come_back: value })}
    />
    <Slider
      class="held-out"
      name="Could afford it, but hold out"
      amount={@waiting.hold_out}
      most={100}
      reading="{@waiting.hold_out}%"
      on.slide={preview(Waiting { ..@waiting, hold_out: value })}
    />
    <Slider
      name="Longest they'll wait for a cut"
      amount={@waiting.days}
      most={shoppers.max_wait}
      reading={@waiting.days.with_noun("day", "days")}
      on.slide={preview(Waiting { ..@waiting, days: value })}
    />
    <dl class="sum">
      <div><dt>"Margin if nobody waited"</dt><dd>{dollars(@bill.if_nobody_waited)}</dd></div>
      <div><dt>"Those who come back"</dt><dd>{signed(@bill.comeback_gain)}</dd></div>
      <div><dt>"Those who hold out"</dt><dd>{signed(-@bill.holdout_cost)}</dd></div>
      <div><dt>"Margin"</dt><dd>{dollars(planner.forecast.margin)}</dd></div>
    </dl>
  </section>
}

fn preview(waiting: Waiting) {
  var next = copy planner.current
  next.market.waiting = waiting
  planner.preview(next)
}

view Slider(name: Str, amount: Int, most: Int, reading: Str, on.slide: Int, ...label) {
  <label ...>
    <span>{name}</span>
    <strong aria-hidden="true">{reading}</strong>
    <input
      type="range"
      min="0"
      max={most}
      aria-label={name}
      aria-valuetext={reading}
      value={amount}
      on.input={on.slide(value)}
      on.change={planner.finish()}
      on.pointercancel={planner.drop_preview()}
    />
  </label>
}
