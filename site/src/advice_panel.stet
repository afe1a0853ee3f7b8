// The suggested change, and what it would do.
import browser
import icons { Icon }
import ./advice { Suggestion }
import ./calendar
import ./forecasting { Forecast, forecast_of }
import ./keep_applying
import ./money { dollars }
import ./planner
import ./presses { Cause }
import ./season { Season }
import ./wording

pub view AdvicePanel() {
  // The advice is for the season as it was before the gesture, so it's dimmed until that ends.
  <section class="panel advice" class.stale={planner.is_changing} tabindex="-1">
    <header>
      <h2><Icon name={icons.sparkles}/>"Best single change"</h2>
    </header>
    if planner.suggestion is some(best) {
      <Proposal best={best}/>
    } else if planner.settled.is_over() {
      <SeasonOver/>
    } else {
      <NotApplied/>
      <NothingHelps/>
    }
  </section>
}

view Proposal(best: Suggestion) {
  live now = forecast_of(planner.settled)
  live then = forecast_of(Season { ..planner.settled, stairs: best.stairs })

  <p class="instruction">{wording.instruction(planner.settled.stairs, best.change)}</p>
  <p class="gain"><strong>{money.signed(best.gain)}</strong>" of margin"</p>
  <div class="row buttons">
    <button
      class="primary"
      disabled={planner.is_changing}
      on.mount={presses.watch_apply(element)}
      on.click={presses.click_apply(event)}
    >
      "Apply"
    </button>
    <button
      disabled={planner.is_changing}
      on.click={if keep_applying.is_running { planner.cancel() } else { keep_applying.start() }}
    >
      if keep_applying.is_running {
        <Icon name={icons.square}/>"Stop"
      } else {
        <Icon name={icons.fast_forward}/>"Keep applying"
      }
    </button>
  </div>
  <NotApplied more=" This is the new suggestion."/>
  <dl>
    <Effect label="Margin" now={dollars(@now.margin)} then={dollars(@then.margin)}/>
    <Effect label="Stock runs out" now={sell_out(@now)} then={sell_out(@then)}/>
    <Effect label="Units left" now={@now.left.with_commas()} then={@then.left.with_commas()}/>
    <Effect
      label="Buyers turned away"
      now={@now.turned_away().with_commas()}
      then={@then.turned_away().with_commas()}
    />
  </dl>
}

view NotApplied(more: Str = "") {
  if presses.refusal is some(cause) {
    <p class="danger" role="alert">"Nothing was applied, since {reason(cause)}.{more}"</p>
  }
}

table reason(cause: Cause) -> Str {
  :typing       => "what you typed changed the season"
  :other_change => "the season changed as you pressed"
}

fn sell_out(forecast: Forecast) -> Text {
  calendar.label(forecast.sold_out_on() else return "Never")
}

view Effect(label: Str, now: Str, then: Str) {
  <div>
    <dt>{label}</dt>
    <dd>
      if now != then { <span class="muted">"{now} → "</span> } {then}
    </dd>
  </div>
}

view NothingHelps() {
  <div class="nothing-helps">
    <Icon name={icons.badge_check}/>
    <p class="instruction">"No single change helps."</p>
    <p class="muted">
      if planner.settled.today() == 0 {
        "Every step has been tried on every day, "
      } else {
        "Every step that isn't locked has been tried on every open day, "
      }
      "at every price that it snaps to. Typing a price between those, or changing two steps at "
      "once, might still do better."
    </p>
  </div>
}

view SeasonOver() {
  <div class="nothing-helps">
    <Icon name={icons.calendar_check}/>
    <p class="instruction">"The season is over."</p>
    <p class="muted">"Every day is closed, so there's nothing left to change."</p>
  </div>
}
