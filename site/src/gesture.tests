import json
import test_tabs { BrowserTab, css, open_tab }
import ./forecasting { margin_of }
import ./money { dollars }
import ./pages {
  enter, hold, hold_out_slider, margin, open_with, point_in, round_outline, save_elsewhere, saved,
  stairs_in,
}
import ./samples { round_market, round_season, season_of }

with test_tabs

type Control = step | floor | knot | week | slider
type Ending = let_go | call | leave

// A control's label, and a point that's far enough from its corner to change the margin.
table place(control: Control) -> (Str, F64, F64) {
  :step   => ("Cut 1", 80.0, 14.0)
  :floor  => ("Floor line", 14.0, -140.0)
  :knot   => ("Share who would pay $160.00", 60.0, 14.0)
  :week   => ("Shoppers in the week of Nov 13", 14.0, -40.0)
  :slider => (hold_out_slider, 200.0, 8.0)
}

type Pointer = mouse | finger

fn Pointer.press(self, tab: BrowserTab, target: Str, x: F64 = 14.0) {
  if self == :finger { return tab.finger_down(target, x, 10.0) }
  tab.point_at(target, x, 10.0)
  tab.pointer_down()
}

fn Pointer.move(self, tab: BrowserTab, target: Str, x: F64, y: F64) {
  if self == :finger { tab.finger_move(target, x, y) } else { tab.point_at(target, x, y) }
}

fn Pointer.let_go(self, tab: BrowserTab) {
  if self == :finger { tab.finger_up() } else { tab.pointer_up() }
}

fn start_moving(tab: BrowserTab, control: Control, pointer: Pointer = :finger) {
  (target, x, y) = place(control)
  pointer.press(tab, target)
  pointer.move(tab, target, x, y)
}

type Drop = escape | undo | redo | leave

fn drop_by(tab: BrowserTab, means: Drop) {
  match means {
    :escape => tab.press("escape")
    :undo => tab.press("ctrl+z")
    :redo => tab.press("ctrl+shift+z")
    :leave => {
      tab.hide()
      tab.show()
    }
  }
}

// The figures, the sliders' readings and thumbs, and what's saved.
fn traces(tab: BrowserTab) -> List<Text> {
  tab.texts(css(".summary dd, .waiting-panel strong"))
    + List.filled_by(3, i => tab.value(css(".waiting-panel label:nth-of-type({i + 1}) input")))
    + [saved(tab) else ""]
}

// Moves on and lets go, and expects none of that to show.
fn expect_ignored(tab: BrowserTab, control: Control, pointer: Pointer, expected: [Text]) {
  (target, x, y) = place(control)
  expect traces(tab) == expected
  pointer.move(tab, target, x + 30.0, y)
  expect traces(tab) == expected
  pointer.let_go(tab)
  expect traces(tab) == expected
}

// Ending or dropping a gesture

test "however a gesture ends, it's either saved or dropped, and the advice can be taken" {
  set_time_limit(4m)
  (control, ending) = (Control.all[each(0..Control.all.size)], Ending.all[each(0..Ending.all.size)])
  tab = open_with(round_season())
  before = margin(tab)
  start_moving(tab, control)
  during = margin(tab)
  expect during != before
  match ending {
    :let_go => tab.finger_up()
    :call => tab.cancel_touch()
    :leave => {
      tab.hide()
      tab.show()
    }
  }

  expected = if ending == :let_go { during } else { before }
  expect margin(tab) == expected and tab.is_enabled("Apply")
  kept = json.try_decode<Season>(saved(tab) else "")
  expect kept.map(season => dollars(margin_of(season))) == expected
}

test "however a gesture is dropped, the rest of its press leaves no trace, and the next counts" {
  set_time_limit(4m)
  (control, pointer) = (Control.all[each(0..Control.all.size)], each(Pointer.mouse, Pointer.finger))
  tab = open_with(round_season())
  enter(tab, "Cost each, $", "71")
  tab.focus("Copy link")
  before = traces(tab)
  for means in Drop.all {
    start_moving(tab, control, pointer)
    expect traces(tab) != before
    drop_by(tab, means)
    expect_ignored(tab, control, pointer, before)

    // This press hasn't changed anything yet, since it's on a dot or on the slider's thumb.
    pointer.press(tab, place(control).0, x: if control == :slider { 70.0 } else { 14.0 })
    expect traces(tab) == before
    drop_by(tab, means)
    expect_ignored(tab, control, pointer, before)
  }

  start_moving(tab, control, pointer)
  pointer.let_go(tab)
  expect traces(tab).last() != before.last()
  tab.click("Undo")
  expect traces(tab) == before
  tab.click("Undo")
  expect margin(tab) == "$117,160.00" and tab.is_disabled("Undo")
}

test "another tab's season drops any gesture, and the rest of its press leaves that season alone" {
  set_time_limit(4m)
  (control, pointer) = (Control.all[each(0..Control.all.size)], each(Pointer.mouse, Pointer.finger))
  newer = Season { ..round_season(), market: round_market(hold_out: 45) }
  tab = open_with(newer)
  expected = traces(tab)
  save_elsewhere(tab, round_season())
  start_moving(tab, control, pointer)
  save_elsewhere(tab, newer)
  expect_ignored(tab, control, pointer, expected)
}

test "Escape or Undo drops a drag, and the rest of it is ignored" {
  key = each("escape", "ctrl+z")
  tab = open_with(round_season())
  hold(tab, "Cut 1", ".prices", 30.0, 14000.0)
  tab.press(key)
  point_in(tab, ".prices", 31.0, 14000.0)
  tab.pointer_up()
  expect stairs_in(tab) == round_outline and tab.is_disabled("Undo")
}

test "Undo in the middle of a drag leaves the change before it alone" {
  tab = open_with(round_season())
  tab.press_in("Cut 2", "right")
  hold(tab, "Cut 1", ".prices", each(20.0, 30.0), 16000.0)
  tab.press("ctrl+z")
  expect stairs_in(tab) == "M 0 20000 H 20 V 16000 H 41 V 12000 H 56"
}

test "leaving the window drops a drag" {
  tab = open_with(round_season())
  hold(tab, "Cut 1", ".prices", 30.0, 14000.0)
  expect stairs_in(tab) != round_outline
  tab.hide()
  tab.show()
  expect stairs_in(tab) == round_outline
}

test "a change in another tab ends this one's drag, and can't be undone from here" {
  tab = open_with(round_season())
  other = open_tab("/")
  tab.press_in("Cut 1", "right")
  hold(tab, "Cut 1", ".prices", 30.0, 14000.0)
  other.press_in("Cut 2", "right")
  tab.pointer_up()
  expect stairs_in(tab) == "M 0 20000 H 21 V 16000 H 41 V 12000 H 56" and tab.is_disabled("Undo")
}

// A second pointer

test "a second pointer can't save a gesture that's then dropped" {
  set_time_limit(4m)
  first = Control.all[each(0..Control.all.size)]
  tab = open_with(round_season())
  before = traces(tab)
  for other in Control.all.filter(control => control != first) {
    start_moving(tab, first, :mouse)
    during = traces(tab)
    start_moving(tab, other, :finger)
    tab.finger_up()
    expect traces(tab) == during
    tab.press("escape")
    expect_ignored(tab, first, :mouse, before)
  }
}

test "a second finger is ignored, and an interrupted touch leaves no trace" {
  tab = open_with(round_season())
  chart = css(".prices .plot > svg")
  tab.finger_down("Cut 1", 14.0, 14.0)
  tab.finger_down("Cut 2", 14.0, 14.0, finger: 2)
  tab.finger_move(chart, 25.0, -16000.0)
  tab.finger_move(chart, 50.0, -9000.0, finger: 2)
  tab.finger_up(finger: 2)
  expect stairs_in(tab) == "M 0 20000 H 25 V 16000 H 40 V 12000 H 56"
  tab.cancel_touch()
  expect stairs_in(tab) == round_outline
}

test "a finger that's interrupted doesn't end another pointer's drag" {
  tab = open_with(round_season())
  hold(tab, "Cut 1", ".prices", 25.0, 16000.0)
  tab.finger_down("Cut 2", 14.0, 14.0)
  tab.cancel_touch()
  point_in(tab, ".prices", 27.0, 16000.0)
  tab.pointer_up()
  expect stairs_in(tab) == "M 0 20000 H 27 V 16000 H 40 V 12000 H 56"
}

// Changing the staircase under a held step, which is where the page could name one that has gone

const one_cut = "M 0 20000 H 20 V 16000 H 56"

// Moves the pointer on and lets go. None of that may count, since the drag is over.
fn finish_drag(tab: BrowserTab, expected: Str) {
  point_in(tab, ".prices", 50.0, 9000.0)
  expect tab.count(css(".heat-map")) == 0
  tab.pointer_up()
  expect stairs_in(tab) == expected

  shown = margin(tab)
  tab.reload()
  expect stairs_in(tab) == expected and margin(tab) == shown
}

test "deleting the held step ends its drag" {
  tab = open_with(round_season())
  hold(tab, "Cut 2", ".prices", 45.0, 12000.0)
  tab.press_in("Cut 2", "delete")
  finish_drag(tab, one_cut)
}

test "a Redo that removes the held step ends its drag" {
  tab = open_with(round_season())
  tab.click("Remove cut 2")
  tab.click("Undo")
  hold(tab, "Cut 2", ".prices", 45.0, 12000.0)
  tab.press("ctrl+shift+z")
  finish_drag(tab, one_cut)
}

test "a floor that drops the held step ends its drag" {
  tab = open_with(round_season())
  hold(tab, "Cut 2", ".prices", 45.0, 12000.0)
  enter(tab, "Price floor, $", "160")
  finish_drag(tab, one_cut)
}

test "another tab that removes the held step ends its drag" {
  tab = open_with(round_season())
  hold(tab, "Cut 2", ".prices", 45.0, 12000.0)
  shorter = season_of([(0, 200), (20, 160)])
  save_elsewhere(tab, shorter)
  finish_drag(tab, one_cut)
}

test "an arrow key moves a cut that's still being added, and ends its drag" {
  tab = open_with(round_season())
  point_in(tab, ".prices", 50.0, 10000.0)
  tab.pointer_down()
  tab.press_in("Cut 3", "right")
  finish_drag(tab, "M 0 20000 H 20 V 16000 H 40 V 12000 H 51 V 9999 H 56")
}
