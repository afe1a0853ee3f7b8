# Holiday Markdown Staircase

A web page for deciding when to cut the price of one shipment of headphones, over the eight weeks
to New Year. It shows when the stock runs out, what's left, the margin and what waiting shoppers
cost, and it suggests the single change that helps most. It has no server, and saves in the browser.

It's written in Stet, whose pages are experimental. It has only been tried in Chromium.

    stet run --watch    # serves it at http://127.0.0.1:8080
    stet prove --thorough && stet test --thorough --scripts

## Using it

- **Drag a step** to change its day or its price. While you hold it, a heat map shows where it may
  go and where it would earn more. Click under a step to add a cut, or type a price in the ledger.
- **Cuts earlier** and **Cuts later** move all your planned cuts by a day, at their exact prices.
- **Shape the demand curve and the weekly traffic** by their dots, or sketch them with a mouse.
- **Apply** the suggestion, or **Keep applying** until no single change helps.
- **Enter actual sales** once the season opens, replan the days that are left, and **Match traffic
  to sales** if your guess was off.
- Every dot takes the arrow keys, Space shows a step's heat map, and Escape drops a drag or a slide.
  There's Undo, four examples, a link that holds the whole season, and a CSV of each day's sales.

## Once the season has opened

- **Actual sales** takes each day's units, one whole number to a line, from Nov 6. Confirming
  *closes* those days, and the next is *today*, whatever the clock says. Any line can be corrected,
  and deleting the last ones reopens their days. Closed days are saved, and travel in the link.
- **An entry is refused whole,** with the first line at fault, if a line isn't a whole number, is
  the 57th, or takes the total over the shipment. A number is digits alone, so `+5` and `1,000` are
  refused. Spaces round it and blank lines at the end are ignored. A shipment under the total is
  refused too.
- **Each line stays beside its own date,** since the box grows with its text, and scrolls as one with
  the dates. Lines past the 56th have none.
- **The box keeps unconfirmed text** until a reload, or until the closed days' sales change some
  other way, as by Undo or in another tab. Then it shows those.
- **A closed day sells what was entered,** at its staircase price, even if that's more than its
  traffic. It has no kinds of buyer, and turns nobody away. Open days sell the stock that's left.
  The CSV's last column says which days are `actual` and which are `forecast`.
- **The past is locked.** A step that began on a closed day can't be moved, repriced or removed, and
  no cut can be added on a closed day or moved to one. The heat map and the suggestion keep to that.
  A floor or a minimum of days that would change a closed day's price is refused, and the floor's
  line stops at the last closed day's price. A link or an example replaces the whole season, closed
  days and all, once you agree.
- **Cuts earlier and Cuts later leave locked cuts where they are,** and move those from today on.
  Remembered cuts don't move either.
- **A closed day remembers the cut that its visitors were waiting for,** if any, until it's
  reopened. Correcting its number doesn't change that. Its holdouts and comebacks are counted as on
  any day, from the traffic, the curve and the two shares as they are now, but for that cut. They
  return on its day, whatever has since been done to the staircase or their patience. Holdouts then
  pay that day's price. Comebacks buy only if it's at or under the one that they waited for, and
  otherwise vanish without counting as turned away. Whoever is due on a closed day is taken to be
  in its actual sales.
- **The cost of waiting and its bill** take waiting away only from those who first visit on open
  days. The number of holdouts under that cost is theirs too, and if the stock runs out, those who
  have held out since a closed day are served before them.
- **The pace** is the units sold on closed days, as a percentage of the buyers that these rules
  expect on them given enough stock. It's shown to the nearest tenth, or as a dash if none were
  expected.
- **Match traffic to sales** multiplies all eight weeks by that exact ratio, to the nearest shopper
  with halves up, and says so if it caps any at 3,000. It's disabled if either number is zero, or
  actual sales have used up the shipment. **Its limit is that it blames traffic for the whole miss,**
  though the demand curve or the shoppers who wait may be what's wrong.
- Each confirmed entry or match is one step to undo.

## What was decided

The brief left these open. No question is waiting for the owner. Where closed days make a difference,
the section above says how.

- **Two kinds of shopper wait.** Some who can't afford today's price come back for a cut, which
  adds sales. Some who can afford it hold out anyway. Both know the plan, and come on the day of the
  deepest cut that's within their patience.
- **The cost of waiting shoppers counts holdouts only.** It's the margin without them, less the
  margin with them. So the first example shows $4,080, where waiting as a whole costs $2,330. The
  bill under the sliders shows what comebacks add.
- **Shoppers are whole, and fractions are carried forward.** A day has a seventh of its week's
  visitors. Those willing to pay its price are added to a running total, and the day gets the whole
  shoppers by which that total, rounded down, has grown. So 3/7 of a shopper a day comes to 0, 0, 1,
  0, 1, 0, 1. Holdouts are a share of each day's whole willing shoppers, and those who come back are
  a share of its visitors who could pay the cut but not that day's price. Each of those has a running
  total of its own, which carries on from one cut to the next. A fraction left at New Year is lost.
- **On the day that the stock runs out,** holdouts are served first, then those who came back, and
  then that day's own visitors. They all pay the same price, so the order changes how many sales are
  put down to waiting, and not the margin.
- **Shoppers don't know the stock,** so they go on waiting for cuts after it has gone, and are
  counted as turned away on the day that they return. *Turned away* is how many more units this plan
  would have sold, given enough stock. It includes some who'd have given up at the sight of an empty
  shelf, which can't change the margin.
- **Margin** is revenue, plus a clearance value for each leftover, less the whole shipment's cost.
- **The minimum days between cuts** also runs from opening day to the first cut, since a store
  wouldn't cut on its second day unless its rule allowed that. So an earlier first cut is refused,
  and never suggested. Tightening a rule lifts, delays or drops the steps that break it.
- **A single change** moves one step (its day, its price or both), adds one or removes one. A
  run of such changes can stop short of the best possible staircase.
- **The suggestion keeps to price points,** since a store tickets at them. It tries the $5 rungs
  ($44.99, $49.99 and so on), the floor, and the prices already in the staircase. So a typed price
  may do better, and the page warns of that. On the four examples, once no single change helps, it's
  worth $16 to $98. On a demand curve that falls from 100% to 0% in $20, it was worth $69,498, or 5%
  of the margin.
- **A suggestion may move a cut past others,** but only if that earns more than any other kind of
  change. Cuts are always numbered in date order. Dragging, the arrow keys, the heat map and the
  ledger keep a cut between its neighbors.
- **A step moves through its open prices:** the $5 rungs, the floor and its own price, so far as the
  floor and its neighbors allow. Up or Down takes it to the next, however near, and with Shift it
  moves five. It stops at the last. A drag moves it one for each $5 that the pointer has gone since
  the press, to the nearest $5, so a drag that goes sideways or comes back keeps a typed price. From
  a typed price or the floor, the dot can thus trail the pointer by up to $7.50.
- **Cuts earlier and Cuts later move every planned cut by one day, or else none.** A *planned* cut
  is one that isn't locked. No price changes, no step is added or lost, and the other button gives
  back the same season. A press that moves them is saved, and is one step to undo. Like an arrow
  key, it ends a drag or a slide that's under way, and takes that into the same step.
- **Such a press is refused** if there's no planned cut, or one would fall after Dec 31, on a closed
  day, or under the minimum days from opening day or a locked cut. Then nothing changes, not even
  Redo or Keep applying. The reason takes the place of the hint under the buttons until the season
  next changes, though it stays while Keep applying runs. The buttons are never disabled, so they
  keep the focus.
- **A drag or a slide is dropped** by Escape, Undo, Redo, an interrupted touch, leaving the window
  or another tab's save. The rest of that press then changes nothing, and there's nothing to undo.
  While one pointer holds a dot or a slider, a second can't pick up another.
- **Ctrl+Z and Ctrl+Shift+Z take back and restore a field's unconfirmed typing,** a key or a paste at
  a time, and Ctrl+Y restores it too. They stop at either end of it, so one press too many can't change the season. In any other
  field they're Undo and Redo. A number's typing is over at Enter, unless it isn't a number, or when
  you leave the field. In Actual sales it's over when the entry is accepted, when other sales replace
  it, or when you leave the box reading as it's saved.
- **Moving the focus off a slider** that the mouse still holds saves the slide so far, as a step of
  its own.
- **A press in reach of several dots** goes to the one whose middle is nearest, and so does the focus.
  If that one is locked, nothing moves.
- **A sketch** sets each dot to the value where the stroke last crossed it, or else came nearest. A
  stroke that keeps to one dot drags it.
- **One season is saved, for all tabs.** A link or an example asks before it replaces anything but
  an untouched example. A tab that has missed another's save shows that season in place of making
  its own change, and says so.
- **Undo and Redo reach every step,** however many there are, until a reload or a change in another
  tab. A new change after an Undo takes the place of the steps that could have been redone.
- **A crash of the browser can lose the last minute's saves,** which is acceptable.
- **A click or a tap on Apply makes only the change that was showing as it began.** If the season
  changes during the press, as when that confirms a typed number, nothing is applied. The reason
  stands under the button until the season next changes. Apply doesn't confirm Actual sales.
- **Keep applying** stops at any other change, or when the ledger or a step's dot takes the focus.
- The season is November 6 to December 31, 2027. Prices run from $40 to $200, with at most seven
  cuts. A week has up to 3,000 shoppers, and a shipment up to 20,000 units.

## The rules, and what's proved

The rules in these tables are proved for every season. The proofs are about the arithmetic. That the
page hands it the right season, and shows its answers in the right places and words, is only tested.
They show that the forecast follows the rules above, and not that real shoppers do.

| Stock and money | In site/src |
|-|-|
| Whole units sold plus units left equal the shipment, at New Year and at the end of every day, actual or forecast. | season.stet |
| Revenue is each day's units times the staircase's price for that day, to the cent, and the margin is as defined above. | season.stet |
| An open day sells a unit to each of its buyers while the stock lasts, and to nobody else. They're served in the order above. | season.stet |
| The sell-out day is the one on which the buyers so far, actual and then forecast, reach the shipment. If anything is left at New Year, there's no such day, and otherwise there is. | season.stet |
| The ledger has one line for each step, in order, with its price, the units sold on its days, and how many went to shoppers who had waited. A line's revenue is its price times its units, and the lines add up to the season's. | ledger.stet |

| Shoppers | In site/src |
|-|-|
| The demand curve passes through its dots and runs straight between them. A lower price never has a smaller share. | demand.stet |
| Each day's walk-ins, holdouts and comebacks are counted exactly as described above, rounding included. Those who wait only return on the day of a cut that's planned or remembered. | shoppers.stet, headcount.stet |
| By the end of any day, the buyers expected so far don't outnumber the store's visitors so far. Actual sales may. | shoppers.stet |
| The cost of waiting is how much higher the margin would be if no open day's visitor held out, and is never negative. The bill's other two lines are the margin if none of those visitors waited, and what comebacks alone add to that. | season.stet |
| Shaping the traffic leaves the demand curve alone, and the reverse. A week's dot changes no other week. | grips.stet, sketch.stet |

| Changing the staircase | In site/src |
|-|-|
| No staircase goes under its floor, raises its price, or has cuts closer than the minimum. | staircase.stet |
| Moving, adding or removing a step is refused if it would break those rules, make an eighth cut, leave Nov 6 without a price or change a closed day's price, and for no other reason. | staircase.stet, season.stet |
| A new floor or minimum of days lifts or delays each step no more than it must. It drops a cut only if there's no room for it, makes no day cheaper, and leaves alone a staircase that already keeps it. | staircase.stet |
| A step that's dragged or moved by the arrow keys stays between its neighbors, and lands on the allowed day that's nearest to where it's sent. No other step or rule changes. | grips.stet |
| A step goes up or down by just as many of its open prices as it's sent, or stops at the last, so a move of one skips none. From a $5 rung, that's $5 at a time, except onto the floor. | grips.stet |
| Cuts earlier or Cuts later moves every planned cut exactly one day, that way. No price changes, no step is added or lost, and the rest of the season stays as it is. | shifting.stet |
| Such a press is refused in the cases listed above, and in no others. The reason that's found is a true one. | shifting.stet |
| Straight after a press that moved the cuts, the other button is never refused, and gives back the very same season, and so the same figures. | shifting.stet |

| The suggestion and the heat map | In site/src |
|-|-|
| A suggestion moves, adds or removes one step, and leaves the others as they are. It keeps the floor, the minimum days and every closed day's price, and raises the margin by exactly the amount that it gives. | advice.stet |
| No other allowed change to one step, on any day, earns more. If there's no suggestion, none helps. This covers just the $5 rungs, the floor and the prices already in the staircase, so a typed price may do better. | advice.stet |
| The heat map has a place for each of a step's open prices on each day that it may go to. A place is green just when it beats the margin that it's compared with. That this is your margin before the move is only tested. | prospects.stet |

| Once the season has opened | In site/src |
|-|-|
| An entry is accepted just when each line is a number, there are at most 56, and their total is within the shipment. Otherwise the first line at fault is named. Splitting the text into lines and reading their digits is only tested. | entry.stet |
| An entry closes a day for each of its numbers, reopens any after them, and changes nothing else. A newly closed day remembers the cut that its visitors were waiting for, and keeps it while it stays closed. | season.stet |
| A closed day sells just the number entered, at the price that it closed at. It has no kinds of buyer, and turns nobody away. | season.stet |
| A step that began on a closed day can't be moved, repriced or removed, and no other can be put on a closed day. | season.stet, grips.stet |
| A floor or a minimum of days that's in range is refused just when it would change a closed day's price. The floor's line stops at the lowest of those prices. | season.stet, grips.stet |
| If the next days sell just what was forecast, those sales fit the shipment, and entering them leaves the margin, the sell-out day and the leftovers unchanged. | season.stet |
| The pace's two numbers are the units sold on closed days, and the buyers expected on them. | pace.stet |
| Matching traffic scales, rounds and caps each week as above, reports whether it capped any, and changes nothing else. It's refused just when either of the pace's numbers is zero, or actual sales have used up the shipment. | pace.stet |

It's also proved that the forecast and the search for a suggestion always end, and that neither these
calculations nor reading a link can crash, given what's checked at run time below. That's the line
`must not panic` in their files. It doesn't cover the views, planner.stet or the four examples.

**Checked at run time,** where a slip in the code would stop a change or blank part of the page:

- That a step which the page moves by a key, or describes, is on the staircase. For the step that a
  drag picks up, that's proved. Tests remove a step in several ways while it's being held.
- That each closed day keeps the price that it closed at, and that actual sales are within the
  shipment, whenever the page changes the season. A change that broke either wouldn't be saved.
- That a slider's value is in range, and the charts' own indexes and arithmetic.

A saved season or a link is checked against every limit and rule as it's read. One that breaks any
is refused, and the page says so.

**Only tested:**

- All that the page draws and says, and that the views don't crash. The main figures are read back
  for seasons worked by hand, and for generated ones.
- Undo, saving, Keep applying, the CSV's rows, and that a link gives back the same season.
- That no change erases another tab's work, that no link or example replaces the planner's own
  unasked, and that a dropped drag or slide leaves no trace, whatever the pointer does next.
- That the Actual sales box follows the season, keeps refused text and keeps each line beside its
  date, and that a shipment under the actual sales is refused with a reason.
- That a press goes to the nearest dot, that Ctrl+Z takes back only its own field's typing or else
  the last change, and that Apply makes only the change that it showed.
- The pace's percentage, and the number of holdouts under the cost of waiting.
- That the Cuts earlier and Cuts later buttons aren't swapped, keep their place and the focus, and
  save nothing when a press is refused.
- That typing a floor leaves the minimum days alone, and the reverse.
- That the four examples keep the rules.
- Which change is suggested when several earn the same.
- How a key or a pointer's travel becomes days and prices, and that one drag reaches any place on
  the step's heat map.
- Where a new cut or a sketch goes, how far a week or a dot of the curve moves, and how dark a cell
  of the heat map is.

## The code

The files with no vars or views hold the rules. planner.stet has the state, and the charts and
panels draw it. A text field has to use typing.stet, since the browser's own Undo crosses from one
field to another. headcount.stet restates the rules for shoppers, for the forecast to be proved
against. It and the lemmas in site/src/proofs never run, and proofs/found keeps the proofs that took
a long search. The ledger is extra/data_table, Undo is extra/undo, and the menu, dialog, toasts,
tooltips, shortcuts and icons are Stet's too. Three parts were left. extra/gestures pans and zooms,
which these charts don't. `dialog.confirm` withdraws its question when a link is pasted into an open
tab, so opening.stet draws a `dialog.AlertDialog` instead. And extra/code_view's `CodeField` takes
Tab for indenting and can't put a date beside a line, so Actual sales is a plain textarea. The
reason for a refused Cuts earlier or Cuts later isn't a toast, since warnings pile up with each
press, and on a phone would cover the buttons.
