# Holiday Markdown Staircase

A web page for deciding when to cut the price of one shipment of headphones, over the eight weeks
to New Year. It shows when the stock runs out, what's left, the margin and what waiting shoppers
cost, and it suggests the single change that helps most. It has no server, and saves in the browser.

It's written in Stet, whose pages are experimental. It has only been tried in Chromium.

    stet run --watch    # serves it at http://127.0.0.1:8080
    stet prove --thorough && stet test --thorough --scripts

## Using it

- **Drag a step** to change its day or its price. While you hold it, a heat map shows where it may
  go and where it would earn more. Click under a step to add a cut, or type a price in the ledger.
- **Shape the demand curve and the weekly traffic** by their dots, or sketch them with a mouse.
- **Apply** the suggestion, or **Keep applying** until no single change helps.
- Every dot takes the arrow keys, and Escape drops a drag. There's Undo, four examples, a link that
  holds the whole season, and a CSV of each day's sales.

## What was decided

The brief left these open.

- **Two kinds of shopper wait.** Some who can't afford today's price come back for a cut, which
  adds sales. Some who can afford it hold out anyway. Both know the plan, and come on the day of the
  deepest cut that's within their patience. The *cost of waiting shoppers* is the margin without the
  holdouts, less the margin with them.
- **Shoppers are whole, and fractions are carried forward.** A day has a seventh of its week's
  visitors. Those willing to pay its price are added to a running total, and the day gets the whole
  shoppers by which that total, rounded down, has grown. So 3/7 of a shopper a day comes to 0, 0, 1,
  0, 1, 0, 1. Holdouts are a share of each day's whole willing shoppers, and those who come back are
  a share of its visitors who could pay the cut but not that day's price. Each of those has a running
  total of its own, which carries on from one cut to the next. A fraction left at New Year is lost.
- **On the day that the stock runs out,** holdouts are served first, then those who came back, and
  then that day's own visitors. They all pay the same price, so the order changes how many sales are
  put down to waiting, and not the margin. Anyone who finds the shelf empty doesn't come again.
- **Margin** is revenue, plus a clearance value for each leftover, less the whole shipment's cost.
- **The minimum days between cuts** also runs from opening day to the first cut. Tightening a rule
  lifts, delays or drops the steps that break it.
- **A single change** moves one step (its day, its price or both), adds one or removes one. The
  prices that are tried are $44.99, $49.99 and so on, the floor, and those already in the staircase.
  A run of such changes can stop short of the best possible staircase.
- **A suggestion may move a cut past others,** but only if that earns more than any other kind of
  change. Cuts are always numbered in date order. Dragging, the arrow keys, the heat map and the
  ledger keep a cut between its neighbors.
- The season is November 6 to December 31, 2027. Prices run from $40 to $200, with at most seven
  cuts. A week has up to 3,000 shoppers, and a shipment up to 20,000 units.

## The rules, and what's proved

These are proved for every season, of any calculation that finishes. That none panics is only tested.

| Rule | In site/src |
|-|-|
| Whole units sold plus units left equal the shipment, at New Year and at the end of every day. | season.stet |
| Revenue is each day's units times the staircase's price for that day, to the cent, and the margin is as defined above. | season.stet |
| No day sells more than its buyers want, and no buyer is turned away while there's stock. | season.stet |
| Each line of the ledger is its price times its units, and the lines add up to the days' units and revenue. | ledger.stet |
| No staircase goes under its floor, raises its price, or has cuts closer than the minimum. | staircase.stet |
| A suggestion moves, adds or removes one step and leaves the others as they are. It keeps those rules, and raises the margin by exactly the amount that it gives. | advice.stet |
| No allowed staircase that differs from yours by one step moved to any day, added or removed, at the prices that are tried, earns more than the suggested one. If there's no suggestion, none earns more than yours. | advice.stet |
| The demand curve is never higher at a dearer dot than at a cheaper one. | demand.stet |

The rest is only tested:

- How many shoppers want to buy each day. That's compared with seasons worked by hand, and with a
  separate model that doesn't round.
- The sell-out day, and the cost of waiting, including that it's never negative.
- Which change is suggested when several earn the same.
- Where a drag lands, and how a staircase is fitted to new rules.
- All that the page draws and says, and undo, saving, links and the CSV.

## The code

The files with no vars or views hold the rules. planner.stet has the state, and the charts and
panels draw it. The ledger is extra/data_table, Undo is extra/undo, and the menu, dialog, toasts,
tooltips, shortcuts and icons are Stet's too. Two parts were left: extra/gestures pans and zooms,
which these charts don't, and `dialog.confirm` withdraws its question when a link is pasted into an
open tab, so sharing.stet draws a `dialog.AlertDialog` instead.
