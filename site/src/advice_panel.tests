import test_tabs { css, open_tab, wait }
import ./money { Price }
import ./pages { advice_in, enter, hold, margin, open_with, shape, stairs_in }
import ./presets { Preset }
import ./samples { needless_cut, round_season, stairs_of }

with test_tabs

fn hit_with(steps: [(Int, Price)]) -> Season {
  hit = Preset.hit.season()
  Season { ..hit, stairs: stairs_of(steps, rules: hit.stairs.rules) }
}

test "the advice says what it will do, and applying it does just that" {
  tab = open_with(needless_cut())
  expect advice_in(tab) == ["Drop the Nov 26 cut.", "+$12,560.00 of margin"]
  expect tab.texts(css(".advice dd"))
    == ["$52,440.00 → $65,000.00", "Dec 3 → Dec 25", "0", "850 → 60"]
  expect shape(tab, ".suggested") == "M 0 20000 H 56"

  tab.click("Apply")
  expect margin(tab) == "$65,000.00" and stairs_in(tab) == "M 0 20000 H 56"
  expect tab.is_visible("No single change helps.") and tab.count(css(".suggested")) == 0

  tab.click("Undo")
  expect margin(tab) == "$52,440.00" and tab.is_visible("Drop the Nov 26 cut.")
}

test "each piece of advice in turn delivers the margin and the staircase that it showed" {
  tab = open_tab("/")
  for _ in 0..3 {
    (before, promise) = (margin(tab), tab.texts(css(".advice dd"))[0])
    suggested = shape(tab, ".suggested")
    tab.click("Apply")
    expect promise == "{before} → {margin(tab)}" and stairs_in(tab) == suggested
  }
}

test "the advice foretells the leftovers" {
  tab = open_with(round_season())
  promise = tab.texts(css(".advice dd"))[2]
  tab.click("Apply")
  expect "{promise} units" == "260 → {tab.texts(css(".summary .leftovers dd"))[0]}"
}

test "the advice says so if the stock would never run out" {
  expect open_with(round_season(units: 20_000)).texts(css(".advice dd"))[1] == "Never"
}

test "advice can't be applied in the middle of a drag, and is worked out again after it" {
  tab = open_with(needless_cut())
  hold(tab, "Cut 1", ".prices", 25.0, 16000.0)
  expect tab.is_disabled("Apply") and tab.count(css(".suggested")) == 0
  tab.pointer_up()
  expect tab.is_enabled("Apply") and tab.is_visible("Drop the Dec 1 cut.")
}

test "the advice's figures stay those of the season before a drag" {
  tab = open_with(needless_cut())
  before = tab.texts(css(".advice dd"))
  hold(tab, "Cut 1", ".prices", 25.0, 16000.0)
  expect margin(tab) != "$52,440.00" and tab.texts(css(".advice dd")) == before
}

// Moving a cut past another

test "a cut that's moved past another is drawn, applied, renumbered and undone" {
  tab = open_tab("/")
  before = stairs_in(tab)
  after = "M 0 18999 H 5 V 15499 H 18 V 14999 H 49 V 8999 H 56"
  expect advice_in(tab) == [
    "Bring the Dec 11 cut forward to Nov 11, and make it $154.99 instead of $114.99.",
    "+$9,890.00 of margin",
  ]
  expect shape(tab, ".suggested") == after
  expect tab.texts(css(".advice dd"))[3].ends_with("→ 532")

  tab.click("Apply")
  expect margin(tab) == "$104,859.00" and stairs_in(tab) == after
  expect tab.texts(css(".summary .sell-out dd")) == ["Dec 25", "532 buyers turned away"]
  expect tab.value("Opening price in dollars") == "189.99"
  expect [1, 2, 3].map(cut => tab.value("Cut {cut} in dollars")) == ["154.99", "149.99", "89.99"]
  expect [1, 2, 3].map(cut => tab.value("Day of cut {cut}")) == ["5", "18", "49"]

  tab.click("Undo")
  expect margin(tab) == "$94,969.00" and stairs_in(tab) == before
}

test "a cut is only moved past another if the minimum days leave room for it" {
  (days, date, price, gain) =
    each(("7", "Nov 13", "$154.99", "+$9,680.00"), ("10", "Dec 4", "$134.99", "+$8,030.00"))
  tab = open_tab("/")
  enter(tab, "Days between cuts", days)
  expect advice_in(tab) == [
    "Bring the Dec 11 cut forward to {date}, and make it {price} instead of $114.99.",
    "{gain} of margin",
  ]
}

test "there's advice when all that helps is to bring a cut ahead of another" {
  tab = open_with(hit_with([(0, 199.99), (15, 184.99), (51, 179.99)]))
  expect margin(tab) == "$271,345.00"
  expect advice_in(tab) == [
    "Bring the Dec 27 cut forward to Nov 13, and make it $194.99 instead of $179.99.",
    "+$325.01 of margin",
  ]
}

test "there's advice when all that helps is to put a cut off until after another" {
  tab = open_with(hit_with([(0, 194.99), (10, 189.99), (20, 184.99)]))
  expect margin(tab) == "$272,215.00"
  expect advice_in(tab) == [
    "Put off the Nov 16 cut until Dec 29, and make it $174.99 instead of $189.99.",
    "+$205.00 of margin",
  ]

  tab.click("Keep applying")
  wait(100ms)
  expect margin(tab) == "$272,420.00"
  expect stairs_in(tab) == "M 0 19499 H 20 V 18499 H 53 V 17499 H 56"
}

test "a cut may be moved past three others" {
  expect advice_in(open_with(Preset.deal_hunters.season())) == [
    "Bring the Dec 25 cut forward to Nov 10, and make it $189.99 instead of $94.99.",
    "+$30,860.00 of margin",
  ]
}

test "a cut stays between its neighbors when that's best" {
  expect advice_in(open_with(Preset.overbought.season())) == [
    "Bring the Nov 26 cut forward to Nov 13, and make it $104.99 instead of $139.99.",
    "+$82,126.71 of margin",
  ]
}
