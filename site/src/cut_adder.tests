import test_tabs { css }
import ./pages { open_with, point_in, round_outline, stairs_in }
import ./samples { round_season }

with test_tabs

test "pressing under a step adds the cut that was offered, and dragging on is part of that" {
  tab = open_with(round_season())
  point_in(tab, ".prices", 30.0, 14000.0)
  expect tab.texts(css(".offer")) == ["$139.99 on Dec 6"]
  tab.pointer_down()
  expect stairs_in(tab) == "M 0 20000 H 20 V 16000 H 30 V 13999 H 40 V 12000 H 56"
  point_in(tab, ".prices", 32.0, 13000.0)
  tab.pointer_up()
  expect stairs_in(tab) == "M 0 20000 H 20 V 16000 H 32 V 12999 H 40 V 12000 H 56"
  tab.click("Undo")
  expect stairs_in(tab) == round_outline and tab.count(css(".offer")) == 0
}

test "nothing is offered or added where a cut would break a rule" {
  (day, cents) = each((23.0, 14000.0), (30.0, 18000.0), (50.0, 6000.0))
  tab = open_with(round_season())
  point_in(tab, ".prices", day, cents)
  expect tab.count(css(".offer")) == 0
  tab.pointer_down()
  tab.pointer_up()
  expect stairs_in(tab) == round_outline
}

test "a finger on the open chart adds no cut" {
  tab = open_with(round_season())
  tab.finger_down(css(".prices .plot > svg"), 30.0, -14000.0)
  tab.finger_up()
  expect stairs_in(tab) == round_outline
}

test "the button adds cuts until there's no room" {
  tab = open_with(round_season())
  for _ in 0..3 { tab.click("Add a cut") }
  expect tab.texts(css(".ticket"))
    == ["$200.00", "$179.99", "$160.00", "$139.99", "$120.00", "$99.99"]

  // The last of those is on Dec 24, which just leaves room for one on New Year's Eve.
  tab.click("Add a cut")
  expect tab.attribute("Cut 6", "aria-valuetext") == "$89.99 from Dec 31"
  expect tab.is_disabled("Add a cut")
}
