// How shoppers wait for a cut, and what that does to the margin.
import ./gesture
import ./money { dollars, signed }
import ./planner
import ./shoppers { Waiting }

pub view WaitingPanel() {
  live waiting = planner.current.market.waiting
  live bill = planner.waiting_bill

  <section class="panel waiting-panel">
    <header><h2>"Shoppers who wait"</h2></header>
    <Slider
      id="come-back"
      class="came-back"
      name="Can't afford it yet, but come back"
      amount={@waiting.come_back}
      most={100}
      reading="{@waiting.come_back}%"
      on.slide={slide_to(Waiting { ..@waiting, come_back: value })}
    />
    <Slider
      id="hold-out"
      class="held-out"
      name="Could afford it, but hold out"
      amount={@waiting.hold_out}
      most={100}
      reading="{@waiting.hold_out}%"
      on.slide={slide_to(Waiting { ..@waiting, hold_out: value })}
    />
    <Slider
      id="patience"
      name="Longest they'll wait for a cut"
      amount={@waiting.days}
      most={shoppers.max_wait}
      reading={@waiting.days.with_noun("day", "days")}
      on.slide={slide_to(Waiting { ..@waiting, days: value })}
    />
    <dl class="sum">
      <div><dt>"Margin if nobody waited"</dt><dd>{dollars(@bill.if_nobody_waited)}</dd></div>
      <div><dt>"Those who come back"</dt><dd>{signed(@bill.comeback_gain)}</dd></div>
      <div><dt>"Those who hold out"</dt><dd>{signed(-@bill.holdout_cost)}</dd></div>
      <div><dt>"Margin"</dt><dd>{dollars(planner.forecast.margin)}</dd></div>
    </dl>
    if planner.forecast.today > 0 {
      <small class="muted">
        "This bill and the cost of waiting take waiting away only from those who first visit on open days."
      </small>
    }
  </section>
}

fn slide_to(waiting: Waiting) {
  var next = copy planner.current
  next.market.waiting = waiting
  gesture.slide_to(next)
}

view Slider(
  id: HtmlName,
  name: Str,
  amount: Int,
  most: Int,
  reading: Str,
  on.slide: Int,
  ...label,
) {
  live is_held = gesture.held_slider == id

  // A dropped slide's thumb would stay under the pointer, since Stet holds back a slider's new
  // value until it hears `change`.
  task put_thumb_back {
    run while not @is_held

    Window.report_change(id)
  }

  <label ...>
    <span>{name}</span>
    <strong aria-hidden="true">{reading}</strong>
    <input
      id={id}
      type="range"
      min="0"
      max={most}
      aria-label={name}
      aria-valuetext={reading}
      value={amount}
      on.input={on.slide(value)}
      on.change={gesture.save_slider_change()}
      on.pointerdown={if event.button == 0 { gesture.start_slide(id, event.id) }}
      on.pointerup={gesture.release(event.id)}
      on.pointercancel={gesture.interrupt(event.id)}
      // The browser moves the thumb at these four events, even for a press that has been dropped.
      on.mousedown={if not @is_held { event.prevent_default() }}
      on.mousemove={if not @is_held { event.prevent_default() }}
      on.touchstart={if not @is_held { event.prevent_default() }}
      on.touchmove={if not @is_held { event.prevent_default() }}
    />
  </label>
}
