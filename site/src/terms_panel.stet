// The shipment, and the store's rules for cutting its price.
import widgets/toasts
import ./money { Price, Usd }
import ./planner
import ./season { Season, Shipment, UnitValue, Units }
import ./staircase { MinDays, Rules }
import ./typing { Field }
import ./wording

live shipment = planner.current.shipment
live rules = planner.current.stairs.rules

pub view TermsPanel() {
  <section class="panel terms">
    <header><h2>"The shipment"</h2></header>
    <div class="fields">
      <CountField name="Units" count={@shipment.units} on.enter={set_units(value)}/>
      <MoneyField name="Cost each, $" amount={@shipment.cost} on.enter={set_cost(value)}/>
      <MoneyField name="Clearance, $" amount={@shipment.clearance} on.enter={set_clearance(value)}/>
    </div>
    <small class="muted">"Clearance is what each leftover fetches after New Year."</small>
    <header><h2>"The store's rules"</h2></header>
    <div class="fields">
      <MoneyField name="Price floor, $" amount={@rules.floor} on.enter={set_floor(value)}/>
      <CountField name="Days between cuts" count={@rules.min_days} on.enter={set_min_days(value)}/>
    </div>
    <small class="muted">
      "No price goes under the floor, and each is held for at least that many days before the next cut."
    </small>
  </section>
}

view CountField(name: Str, count: Int, on.enter: Int) {
  <label>{name} <Field inputmode="numeric" value={count} on.change={on.enter(value)}/></label>
}

view MoneyField(name: Str, amount: Usd, on.enter: Usd) {
  <label>{name} <Field inputmode="decimal" value={amount} on.change={on.enter(value)}/></label>
}

fn set_units(count: Int) {
  units = Units.of(count) else return refuse("A shipment is 1 to 20,000 units.")
  sold = planner.current.sales().sum()
  if units < sold {
    return refuse("That's less than the {sold.with_commas()} that have already been sold.")
  }

  set_shipment(Shipment { ..@shipment, units })
}

fn set_cost(amount: Usd) {
  cost = UnitValue.of(amount) else return refuse("A unit's cost is from $0 to $200.")
  set_shipment(Shipment { ..@shipment, cost })
}

fn set_clearance(amount: Usd) {
  clearance = UnitValue.of(amount) else return refuse("Clearance is from $0 to $200.")
  set_shipment(Shipment { ..@shipment, clearance })
}

fn set_floor(amount: Usd) {
  floor = Price.of(amount) else return refuse("The floor is from $40 to $200.")
  set_rules(Rules { ..@rules, floor })
}

fn set_min_days(count: Int) {
  min_days = MinDays.of(count) else return refuse("The gap between cuts is 1 to 28 days.")
  set_rules(Rules { ..@rules, min_days })
}

fn refuse(reason: Str) { toasts.show(reason, kind: :warning) }

fn set_shipment(next: Shipment) { planner.change(Season { ..planner.current, shipment: next }) }

fn set_rules(next: Rules) {
  stairs =
    planner.current.under(next) else return refuse(wording.rules_refusal(planner.current, next))
  if stairs.steps != planner.current.stairs.steps {
    toasts.show("The staircase was changed to fit the new rule.")
  }

  planner.change(Season { ..planner.current, stairs })
}
