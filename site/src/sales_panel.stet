// The box where each day's actual sales are entered.
import browser
import ./calendar
import ./entry { Refusal }
import ./planner
import ./season { Season }
import ./typing { typing_history }
import ./wording

live saved_text = entry.text_of(planner.settled.sales())

pub view SalesPanel() {
  var text = @saved_text
  var refusal: (Int, Text)? = none
  live typed = typing_history()

  // Text that was typed over other sales is out of date, and confirming it would erase these.
  task follow_season {
    restart on @saved_text

    (@text, @refusal) = (@saved_text, none)
    @typed.forget()
  }

  fn confirm() {
    season = planner.current
    sales = entry.sales_in(@text, season.shipment.units) catch refused {
      @refusal = (refused.line, wording.entry_refusal(refused, season.shipment.units))
      return
    }

    @refusal = none
    planner.change(season.with_sales(sales))
    if planner.settled.sales() == sales { @typed.forget() }
  }

  <section class="panel sales">
    <header>
      <hgroup>
        <h2>"Actual sales"</h2>
        <p>
          "Type or paste each day's units, one whole number to a line, from {calendar.label(0)}."
        </p>
      </hgroup>
    </header>
    <form on.submit={confirm()}>
      <div class="sheet">
        <ol aria-hidden="true">
          for day in 0..calendar.days {
            <li
              id="day-{day}"
              class.closed={day < planner.settled.today()}
              class.at-fault={@refusal?.0 == day + 1}
            >
              <span>"{day + 1}"</span>{calendar.label(day)}
            </li>
          }
        </ol>
        <textarea
          aria-label="Actual sales"
          aria-invalid={@refusal is not none}
          rows={max(calendar.days, @text.count("\n") + 1)}
          wrap="off"
          spellcheck="false"
          value={edit @text}
          on.input={@refusal = none}
          on.mount={@typed.watch(element)}
          on.keydown={
            if @typed.press(event) is some(line) { Window.scroll_into_view("day-{line}") }
          }
          on.blur={if @text == @saved_text { @typed.forget() }}
        ></textarea>
      </div>
      <div class="beside">
        <p class="standing" role="status">{standing(planner.settled)}</p>
        <p class="muted">
          "Confirming closes those days and locks their prices. You can correct any line, or delete "
          "the last ones to reopen their days."
        </p>
        <button>"Confirm sales"</button>
        if @refusal is some((_, reason)) { <p class="danger" role="alert">{reason}</p> }
      </div>
    </form>
  </section>
}

fn standing(season: Season) -> Text {
  if season.today() == 0 { return "No day is closed yet." }
  if season.is_over() {
    return "The season is over, and all {calendar.days} days are closed."
  }

  "Today is {calendar.label(season.today())}, and {season.today().with_noun("day is", "days are")} closed."
}
