# Reviews

## 2027-01-09, of b2bc605

I found one bug, and no wrong figure.

### Bug: Undo forgets a replaced season after 1,000 steps, with no warning

- **Input.** On the first screen, type 142.50 as Cut 1's price, which makes the margin $93,472.33.
  Choose Examples, Overbought and Open it. Then make 1,000 changes. I held Up and then Down on the
  Nov 6 traffic dot, for 50 repeats each, ten times over. Each repeat is a step, so that's a little
  over half a minute of held keys at 30 a second. Now undo until Undo is disabled.
- **Right answer.** Her own season comes back. She agreed to replace it on being told "Undo can
  bring yours back until you close or reload this page", and README.md says "Undo lasts until a
  reload, or a change in another tab". Neither gives a limit.
- **What it did.** Undo stopped after 1,000 steps, on Overbought at $80,136.29. Her season was gone
  for good, and the page said nothing.

### For the owner to decide

README.md allows each of these, or doesn't rule it out. I saw them all.

1. **The question before a replacement promises too much when there are two tabs.** Open Overbought
   over your own season, and press Cuts later once in a second tab. Undo is now disabled in the
   first, and your season is gone, though that page was neither closed nor reloaded.
2. **Entering only the newest day's sales replaces all the others, unasked.** With 17 days closed,
   confirming `7` alone leaves one day closed. Undo mends that, but typing the days in again may
   not, since they've forgotten their cuts. Enter 17 lines of `6`, and press Cuts later three times:
   the margin is $96,999.00. Confirm `7`, and then the same 17 lines: it's $96,904.00.
3. **Unconfirmed sales are lost without a warning.** Confirm two days, type two more, and click Undo.
   The box empties, and Redo brings back just the first two. A reload loses them too.
4. **Apply can make a change that she hasn't read.** On the first screen, type 142.50 as Cut 1's
   price without Enter, and click Apply, under "Nov 11, and make it $154.99". The typed price is
   taken first, so the cut that's made is to $144.99, the best for the new season.
5. **A double click on a cut's × in the ledger removes two cuts,** since the next slides under it.
6. **One slow day is enough to match traffic to.** On the first screen, confirm `1` and match. Every
   week falls to a sixth, and the margin goes from $94,594.00 to −$25,019.26.

Two gaps that README.md has already decided are as it says. Killing the browser a second after
Confirm sales lost that entry. And on a curve that falls from 100% at $120 to 0% at $140, with
20,000 units and 3,000 shoppers a week, no single change helped at $119.99, where a typed $123.33
earned $66,800 more.

### What I tried

All of it was on the built page in Chromium, with real mouse, key and touch events.

- **1,350 random actions on 30 random seasons,** against a separate model of README.md's rules.
  After each, I compared the headline figures, the bill, the ledger, the buyers expected and the
  suggestion's gain, which the model found by trying every change. I checked Undo, Redo and the
  closed days too. 413 were presses of Cuts earlier or Cuts later, of which 219 were rightly
  refused. Nothing differed.
- **The two buttons** at widths from 320 to 1,400, at three scroll positions, by mouse and by touch.
  They never moved. Holding Enter counts as one press. On the largest season, a press took 150 ms.
- **Odd text** in the price, Units and Actual sales fields, in English and for the first two in
  German, and a click elsewhere while a field was still being edited.
- **Saving and sharing:** a reload, two tabs, full storage, a link opened twice, links edited to
  break a rule, a deeply nested link, and the CSV's revenue against the page's.
