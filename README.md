# Holiday Markdown Staircase

This web page helps a retail planner decide when to cut the price of one shipment of headphones,
over the eight weeks to New Year. You shape the demand and drag a staircase of prices. The page
shows the margin, when the stock runs out and what waiting shoppers cost, and it suggests the single
change that helps most. It has no server, and saves your season in the browser.

It's written in Stet, whose pages are experimental, and it has only been tried in Chromium.

    stet run --watch    # serves it at http://127.0.0.1:8080
    stet prove --thorough && stet test --thorough --scripts

## An example

1. **Read the first screen.** The price opens at $189.99 and is cut three times. The margin is
   $94,969.00, but all 1,600 units have gone by Dec 23, and 964 buyers are turned away.
2. **Press Apply.** That takes the suggestion, which is to bring the Dec 11 cut forward to Nov 11
   and make it $154.99. The margin rises by $9,890.00, to $104,859.00.
3. **Enter five days' sales.** Type 4, 3, 4, 3 and 4 in Actual sales, one to a line, and press
   Confirm sales. Today is now Nov 11, and the margin is $104,559.00. You've sold 18 where 21 were
   expected, which is a pace of 85.7%.
4. **Replan.** Press Match traffic to sales, and the margin falls to $93,839.00. The suggestion is
   now to bring the Dec 25 cut forward to Dec 5 and make it $134.99. Apply it, and the margin is
   $108,889.01, with one unit left at New Year.

If you've used the page before, begin by choosing Examples, and then "Too deep, too soon".

## The forecast

The season runs for 56 days, from November 6 to December 31, 2027. A shipment has 1 to 20,000 units.
A unit's cost, and the clearance value of a leftover, are each from $0 to $200. The **margin** is
the revenue, plus that value for each leftover, less the cost of the whole shipment.

**Who buys.** A week has up to 3,000 visitors, and each day gets a seventh of them. The demand curve
gives the share who are willing to pay a price. It has a dot every $20, runs straight between them,
and never gives a lower price a smaller share. Each buyer takes one unit while the stock lasts.

**Who waits.** Shoppers know your plan. Those who wait return on the day of the deepest cut within
their patience, which is 0 to 28 days. *Holdouts* are a share of the day's whole willing shoppers,
who could pay now but would rather pay less. *Comebacks* are a share of the visitors who could pay
the cut's price but not the day's, so they add sales.

**Shoppers are whole.** The willing, the holdouts and the comebacks each have a running total for
the season, and a day gets the whole shoppers by which that total, rounded down, has grown. So 3/7
of a shopper a day comes to 0, 0, 1, 0, 1, 0, 1. A fraction that's left at New Year is lost.

**When the stock runs out,** that day's holdouts are served first, then its comebacks, and then its
own visitors. They all pay the same price, so the order doesn't change the margin. Shoppers don't
know the stock, so they go on waiting for cuts, and are *turned away* on the day that they return.
The number turned away is how many more units the plan would have sold, given enough stock.

**The cost of waiting shoppers** counts holdouts only. It's the margin without them, less the margin
with them. The bill under the sliders also shows the margin if nobody waited, and what comebacks
alone add to that.

## The staircase

A staircase has an opening price on Nov 6 and at most seven cuts, which are numbered in date order.
Prices run from $40 to $200. Each is lower than the one before, and none is under the **floor**.
Each is held for the **minimum days**, from 1 to 28, before the next cut, and that includes the
opening price. A change to a step is refused if it would break these rules. A new floor or minimum
instead lifts or delays the steps that break it, and drops any cut that then has no room.

**The suggestion** is the single change that raises the margin most. A single change adds a step,
removes one, or moves one to another day, price or both. It takes a cut past others only if that
earns more than any other kind of change. It tries the $5 *rungs* ($44.99, $49.99 and so on), the
floor and the prices already in the staircase, so a typed price may do better, and the page warns of
that. Once no single change helps, typing gains under $100 on the four examples, but has gained 5%
of the margin on a very steep curve. A run of single changes can also stop short of the best
staircase.

## Once the season has opened

**Actual sales** takes each day's units, one to a line, from Nov 6. Confirming them *closes* those
days, and the next is *today*, whatever the clock says. You can correct any line, or delete the last
ones to reopen their days. A number is digits alone, so `+5` and `1,000` aren't numbers. Spaces
round it and blank lines at the end are ignored. An entry is refused whole, with its first line at
fault, if a line isn't a number, is the 57th, or takes the total over the shipment. A shipment under
that total is refused too.

**A closed day sells what was entered,** at its staircase price, even if that's more than its
traffic. It has no kinds of buyer, and turns nobody away. Open days sell the stock that's left.

**The past is locked.** A step that began on a closed day can't be moved, repriced or removed, and
no cut can be put on a closed day, whether by hand or by the suggestion. A floor or a minimum of
days that would change a closed day's price is refused, and the floor's line stops at the last
closed day's price.

**A closed day remembers the cut that its visitors were waiting for,** if any, until it's reopened.
Correcting its number doesn't change that. Its holdouts and comebacks are counted for that cut, from
the traffic, the curve and the two shares as they are now. They return on its day, whatever has
since been done to the staircase or their patience. Holdouts then pay that day's price. Comebacks
buy only if it's at or under the one that they waited for, and otherwise vanish without counting as
turned away. Whoever is due on a closed day is taken to be in its actual sales.

**The cost of waiting, its number of holdouts and its bill** cover only those who first visit on
open days. If the stock runs out, those who have held out since a closed day are served before them.

**The pace** is the units sold on closed days, as a percentage of the buyers expected on them given
enough stock. It's shown to the nearest tenth, or as a dash if none were expected. **Match traffic
to sales** multiplies all eight weeks by that exact ratio, to the nearest shopper with halves up,
and says so if it caps any. It's disabled if either number is zero, or if actual sales have used up
the shipment. It blames traffic for the whole miss, though the curve or the waiting may be at fault.

## The controls

**Moving a step.** Drag a step, use the arrow keys on its dot, or set its day and exact price in the
ledger. All of these keep it between its neighbors. Its *open prices* are the rungs, the floor and
its own price, so far as the rules allow. Up or Down takes it to the next, however near, and it
stops at the last. A drag moves it by one for each $5 that the pointer has gone since the press, to
the nearest $5. So a drag that goes sideways or comes back keeps a typed price, and from a typed
price or the floor, the dot can trail the pointer by up to $7.50. While you hold a step, or after
Space on its dot, a **heat map** shows where it may go, and is green where it would earn more.

**Adding and removing cuts.** Click under a step, or press Add a cut. To remove one, press Delete or
Backspace on its dot, or its × in the ledger.

**Cuts earlier and Cuts later** move every *planned* cut, which is any that isn't locked, by one day
at its exact price. Remembered cuts don't move. The press is refused if there's no planned cut, or
if one would fall after Dec 31, on a closed day, or under the minimum days from opening day or a
locked cut. Then nothing changes, not even Redo or Keep applying. The reason replaces the hint under
the buttons until the season next changes, though it stays while Keep applying runs. The buttons are
never disabled, so they keep the focus.

**Dots.** Every dot can be dragged, and takes the arrow keys, which go five times as far with Shift.
A press in reach of several goes to the one whose middle is nearest, and so does the focus. If that
one is locked, nothing moves. With a mouse you can also **sketch** the demand curve or the traffic.
That sets each dot to the value where the stroke last crossed it, or else came nearest, and a stroke
that keeps to one dot drags it.

**A drag or a slide** is saved when you let go. Cuts earlier, Cuts later or an arrow key on a dot
ends it early, and takes it into the same change. Escape, Undo, Redo, an interrupted touch, leaving
the window or another tab's save drops it, and the rest of that press then does nothing. Moving the
focus off a slider that the mouse still holds saves the slide so far, as a change of its own. While
one pointer holds a dot or a slider, a second can't pick up another.

**Apply** makes only the change that was showing as your click or tap began. A press first confirms
any typed number, though not Actual sales. If that or anything else changes the season during the
press, nothing is applied, and the reason stands under the button until the season next changes.
**Keep applying** takes suggestions until none helps. It stops at any other change, or when the
ledger or a step's dot takes the focus.

**Undo and Redo** go a change at a time, and a whole drag, entry of sales or match of traffic is one
change. They reach every change until a reload, or a change in another tab. A new change after an
Undo discards what could have been redone.

**Ctrl+Z and Ctrl+Shift+Z** are Undo and Redo, except in a field with unconfirmed typing. There they
take back and restore that typing, a key or a paste at a time, and Ctrl+Y restores it too. They stop
at either end of it, so one press too many can't change the season. A number's typing is over when
you leave its field, or at Enter unless it isn't a number. In Actual sales it's over when the entry
is accepted, when other sales replace it, or when you leave the box reading as it's saved.

**The Actual sales box** keeps each line beside its own date, and lines past the 56th have none. It
keeps unconfirmed text until a reload, or until the closed days' sales change some other way, as by
Undo or in another tab. Then it shows those.

## Saving and sharing

One season is saved for all tabs, with its closed days. A tab that has missed another's save shows
that season in place of making its own change, and says so. A crash of the browser can lose the last
minute's saves.

**Copy link** gives a link that holds the whole season. A link or one of the four **Examples**
replaces all of yours, closed days included, so the page asks first unless yours is an untouched
example. **Download CSV** gives each day's sales, and its last column says `actual` or `forecast`.

## What's proved, checked and tested

### Proved

These hold for every season. The proofs are about the arithmetic, and show that the forecast follows
the rules above, and not that real shoppers do. The files are in site/src.

| The forecast | Files |
|-|-|
| Whole units sold plus units left equal the shipment, at the end of every day. | forecasting.stet |
| Revenue is each day's units times the staircase's price, to the cent, and the margin is as defined. | forecasting.stet |
| An open day sells to its own buyers only, in the order given, while the stock lasts. A closed day sells as described. | forecasting.stet |
| The sell-out day is the one on which the buyers so far reach the shipment. There's none just when something is left. | proofs/forecasting.stet |
| If the next days sell just what was forecast, those sales fit the shipment, and entering them leaves the margin, the sell-out day and the leftovers unchanged. | proofs/forecasting.stet |
| The demand curve keeps its rules. | demand.stet |
| Each day's buyers of each kind are counted exactly as described, rounding included. Those who wait only return on the day of a planned or remembered cut. | shoppers.stet, headcount.stet |
| The buyers expected so far never outnumber the visitors so far, though actual sales may. | shoppers.stet |
| The cost of waiting and the bill are as defined, and the cost is never negative. | waiting_cost.stet |
| The ledger has a line for each step, in order, with its price, its days' units and how many of those had waited. A line's revenue is its price times its units, and the lines add up to the season's. | ledger.stet |

| Changing the plan | Files |
|-|-|
| Every staircase keeps its rules. A change to a step is refused just when it would break them, or change a closed day's price, so the past stays locked. | staircase.stet, season.stet |
| A new floor or minimum moves each step no more than it must, drops a cut only for lack of room, and makes no day cheaper. If it's in range, it's refused just when it would change a closed day's price, and the floor's line stops at the lowest of those prices. | staircase.stet, season.stet, grips.stet |
| A step that's dragged or moved by a key stays between its neighbors, on the allowed day nearest to where it's sent. It moves by just as many open prices as it's sent, or stops at the last. From a rung that's $5 at a time, except onto the floor. Nothing else changes. | grips.stet |
| Shaping the traffic leaves the curve alone, and the reverse. A week's dot changes no other week. | grips.stet, sketch.stet |
| Cuts earlier and Cuts later move just the planned cuts, by exactly a day. They're refused in just the cases listed, for a true reason. After one has moved the cuts, the other always gives back the very same season. | shifting.stet |
| A suggestion is a single change that keeps the floor, the minimum days and the past, and it raises the margin by exactly the amount that it gives. At the prices that are tried, no single change earns more, and if there's no suggestion, none helps. | advice.stet |
| The heat map has a place for each open price on each day that the step may go to. A place is green just when it beats the margin that it's compared with. | prospects.stet |

| Actual sales | Files |
|-|-|
| Once an entry's lines have been read, it's refused in just the cases listed, and the first line at fault is named. | entry.stet |
| An entry closes a day for each number, reopens any after them, and changes nothing else. Closed days remember their cuts as described. | season.stet |
| The pace's two numbers are as defined. Matching traffic scales, rounds, caps and refuses just as described, reports any cap, and changes nothing else. | pace.stet |

It's also proved that the forecast and the search for a suggestion always end, and that a drag only
picks up a step that's there (dragging.stet). Given the checks below, neither the calculations nor
reading a link can crash. That's the line `must not panic` in their files, and it doesn't cover the
views, the page's state or the four examples.

### Checked at run time

A saved season or a link is checked against every limit and rule as it's read. One that breaks any
is refused, and the page says so. These are checked too, so a slip in the code would stop a change
or blank part of the page:

- A step that the page describes, or moves by a key, is on the staircase.
- Whenever the season changes, each closed day keeps its price, and actual sales fit the shipment.
- A slider's value is in range, and so are the charts' own indexes and arithmetic.

### Only tested

Everything else is only tested, with touch emulated. That includes these:

- The page hands the arithmetic the right season, and shows its answers in the right places and
  words. The main figures are read back for seasons worked by hand, for generated ones, and for the
  example above.
- The controls follow their rules for presses, typing, dropped gestures, Apply, Keep applying and
  Undo, and the two buttons that move the cuts aren't swapped.
- Saving, links and the CSV work, and no change erases another tab's work or replaces yours unasked.
- Keys and the pointer's travel become the right days, prices, shares and traffic. One drag reaches
  any place on the heat map, and a new cut or a sketch goes where it should.
- The heat map compares with your margin before the move, and shades its cells by their gain.
- The right change is suggested when several earn the same.
- The text of Actual sales is split into lines and read as numbers correctly.
- The pace's percentage and the number of holdouts under the cost of waiting are right.
- Typing a floor leaves the minimum days alone, and the reverse. Too small a shipment gets a reason.
- The four examples keep the rules.

## The code

The files with no vars or views hold the rules, and the tables above name the main ones.
headcount.stet restates the rules for shoppers, for the forecast to be proved against, so it shares
none of the forecast's working. Neither it nor site/src/proofs ever runs. The folder proofs/found
keeps the proofs that took a long search, and saved/ records the layout of a saved season.

The charts and panels draw the season in planner.stet. Behind that, saving.stet stores it,
history.stet has Undo, gesture.stet has the drag or slide that's under way, and keep_applying.stet
takes suggestions. presses.stet deals with a press that confirms typing. A text field has to use
typing.stet, since the browser's own Undo crosses from one field to another. The tests share the
seasons in samples.tests and the helpers in pages.tests.

The ledger is Stet's extra/data_table, Undo is extra/undo, and the menu, dialog, toasts, tooltips,
shortcuts and icons are Stet's too. These parts were left:

- extra/gestures pans and zooms, which these charts don't.
- `dialog.confirm` withdraws its question when a link is pasted into an open tab, so opening.stet
  draws a `dialog.AlertDialog`.
- extra/code_view's `CodeField` takes Tab for indenting and can't put a date beside a line, so
  Actual sales is a plain textarea.
- Toasts would pile up over Cuts earlier and Cuts later on a phone, so their refusals are plain text.
