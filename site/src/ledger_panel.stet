// What each step sells, with fields for setting its day and price exactly.
import fields
import icons { Icon }
import extra/data_table { column }
import widgets/toasts
import ./calendar { Day }
import ./grips
import ./keep_applying
import ./ledger { Line }
import ./money { Price, Usd, dollars, signed }
import ./planner
import ./sharing
import ./staircase { Step }
import ./typing { Field }
import ./wording { step_name }

data Row { index: Size, day: Day, days: Int, line: Line, is_locked: Bool }
Row is fields.Fields

live stairs = planner.current.stairs

fn rows(lines: [Line]) -> List<Row> {
  List.filled_by(lines.size, index => {
    step = @stairs.steps[index]
    Row {
      index,
      day: step.day,
      days: @stairs.end_of(index) - step.day,
      line: lines[index],
      is_locked: planner.current.is_locked(step),
    }
  })
}

pub view LedgerPanel() {
  live columns = [
    column("index", "Step", sortable: false, has_data: false),
    column("day", "From", sortable: false, has_data: false),
    column("line.price", "Price, $", sortable: false),
    column("days", "Days", sortable: false, cell_class: "wide-only"),
    column("line.units", "Sold", sortable: false),
    column("line.waited", "Had waited", sortable: false),
    column("line.revenue", "Revenue", sortable: false),
    data_table.actions_column("Remove"),
  ]
  live table =
    data_table.table(rows(ledger.lines(planner.forecast)), row => "{row.index}", @columns)

  <section class="panel ledger" tabindex="-1" on.focusin={keep_applying.stop()}>
    <header>
      <hgroup>
        <h2>"Ledger"</h2>
        <p>"Every unit and every cent. You can type an exact price here."</p>
      </hgroup>
      <button class="small" on.click={sharing.download()}>
        <Icon name={icons.download}/>"Download CSV"
      </button>
    </header>
    <data_table.Table table={@table} label="Sales at each step">
      view cell(row, field) { <Cell row={row} field={field}/> }
    </data_table.Table>
    <Totals/>
  </section>
}

view Cell(row: Row, field: Str) {
  match field {
    "index" => "{step_name(row.index)}"
    "day" => if row.index == 0 { {calendar.label(0)} } else { <DayPicker row={row}/> }
    "line.price" => <Field
      inputmode="decimal"
      aria-label="{step_name(row.index)} in dollars"
      disabled={row.is_locked}
      value={Usd(row.line.price)}
      on.change={set_price(row, value)}
    />
    "days" => "{row.days}"
    "line.units" => "{row.line.units.with_commas()}"
    "line.waited" => "{row.line.waited.with_commas()}"
    "line.revenue" => "{dollars(row.line.revenue)}"
    else => if row.is_locked {
      <span
        class="lock"
        role="img"
        aria-label="{step_name(row.index)} is locked"
        data-tip="It began on a closed day."
      >
        <Icon name={icons.lock}/>
      </span>
    } else if row.index > 0 {
      <button
        class="ghost icon small"
        aria-label="Remove cut {row.index}"
        on.click={planner.change_step(:remove(row.index))}
      >
        <Icon name={icons.x}/>
      </button>
    }
  }
}

// Only the days that the rules allow are offered.
view DayPicker(row: Row) {
  if row.index >= @stairs.steps.size { return }
  <select
    aria-label="Day of cut {row.index}"
    disabled={row.is_locked}
    value={row.day}
    on.change={planner.change_step(:move(row.index, Step { day: value, price: row.line.price }))}
  >
    for day in grips.days_open_to(planner.current, row.index) {
      <option value="{day}">{calendar.label(day)}</option>
    }
  </select>
}

fn set_price(row: Row, amount: Usd) {
  if Price.of(amount) is some(price) {
    change = staircase.Change.move(row.index, Step { day: row.day, price })
    if planner.current.after(change) is not none { return planner.change_step(change) }
  }

  toasts.show(wording.price_refusal(@stairs, row.index, amount), kind: :warning)
}

view Totals() {
  live forecast = planner.forecast
  live shipment = planner.current.shipment

  <div class="totals">
    <dl class="sum units">
      <div><dt>"Sold"</dt><dd>{@forecast.sold.with_commas()}</dd></div>
      <div><dt>"Left at New Year"</dt><dd>{@forecast.left.with_commas()}</dd></div>
      <div><dt>"Shipment"</dt><dd>{@shipment.units.with_commas()}</dd></div>
    </dl>
    <dl class="sum money">
      <div><dt>"Revenue"</dt><dd>{dollars(@forecast.revenue)}</dd></div>
      <div>
        <dt>"Clearance of {@forecast.left.with_commas()} at {dollars(@shipment.clearance)}"</dt>
        <dd>{signed(@shipment.clearance * @forecast.left)}</dd>
      </div>
      <div>
        <dt>"Cost of {@shipment.units.with_commas()} at {dollars(@shipment.cost)}"</dt>
        <dd>{signed(-(@shipment.cost * @shipment.units))}</dd>
      </div>
      <div><dt>"Margin"</dt><dd>{dollars(@forecast.margin)}</dd></div>
    </dl>
  </div>
}
