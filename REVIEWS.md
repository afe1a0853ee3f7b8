# Reviews

## 2027-01-09, of b2bc605

I found one bug, and no wrong figure.

### Bug: Undo forgets a replaced season after 1,000 steps, with no warning

- **Input.** On the first screen, type 142.50 as Cut 1's price, which makes the margin $93,472.33.
  Choose Examples, Overbought and Open it. Then make 1,000 changes. I held Up and then Down on the
  Nov 6 traffic dot, for 50 repeats each, ten times over. Each repeat is a step, so that's a little
  over half a minute of held keys at 30 a second. Now undo until Undo is disabled.
- **Right answer.** Her own season comes back. She agreed to replace it on being told "Undo can
  bring yours back until you close or reload this page", and README.md says "Undo lasts until a
  reload, or a change in another tab". Neither gives a limit.
- **What it did.** Undo stopped after 1,000 steps, on Overbought at $80,136.29. Her season was gone
  for good, and the page said nothing.

### For the owner to decide

README.md allows each of these, or doesn't rule it out. I saw them all.

1. **The question before a replacement promises too much when there are two tabs.** Open Overbought
   over your own season, and press Cuts later once in a second tab. Undo is now disabled in the
   first, and your season is gone, though that page was neither closed nor reloaded.
2. **Entering only the newest day's sales replaces all the others, unasked.** With 17 days closed,
   confirming `7` alone leaves one day closed. Undo mends that, but typing the days in again may
   not, since they've forgotten their cuts. Enter 17 lines of `6`, and press Cuts later three times:
   the margin is $96,999.00. Confirm `7`, and then the same 17 lines: it's $96,904.00.
3. **Unconfirmed sales are lost without a warning.** Confirm two days, type two more, and click Undo.
   The box empties, and Redo brings back just the first two. A reload loses them too.
4. **Apply can make a change that she hasn't read.** On the first screen, type 142.50 as Cut 1's
   price without Enter, and click Apply, under "Nov 11, and make it $154.99". The typed price is
   taken first, so the cut that's made is to $144.99, the best for the new season.
5. **A double click on a cut's × in the ledger removes two cuts,** since the next slides under it.
6. **One slow day is enough to match traffic to.** On the first screen, confirm `1` and match. Every
   week falls to a sixth, and the margin goes from $94,594.00 to −$25,019.26.

Two gaps that README.md has already decided are as it says. Killing the browser a second after
Confirm sales lost that entry. And on a curve that falls from 100% at $120 to 0% at $140, with
20,000 units and 3,000 shoppers a week, no single change helped at $119.99, where a typed $123.33
earned $66,800 more.

### What I tried

All of it was on the built page in Chromium, with real mouse, key and touch events.

- **1,350 random actions on 30 random seasons,** against a separate model of README.md's rules.
  After each, I compared the headline figures, the bill, the ledger, the buyers expected and the
  suggestion's gain, which the model found by trying every change. I checked Undo, Redo and the
  closed days too. 413 were presses of Cuts earlier or Cuts later, of which 219 were rightly
  refused. Nothing differed.
- **The two buttons** at widths from 320 to 1,400, at three scroll positions, by mouse and by touch.
  They never moved. Holding Enter counts as one press. On the largest season, a press took 150 ms.
- **Odd text** in the price, Units and Actual sales fields, in English and for the first two in
  German, and a click elsewhere while a field was still being edited.
- **Saving and sharing:** a reload, two tabs, full storage, a link opened twice, links edited to
  break a rule, a deeply nested link, and the CSV's revenue against the page's.

## 2027-01-09, a second look, of 2127073

I looked where the review above didn't, and found two bugs, both in how the page takes input. I
found no wrong arithmetic. The code hasn't changed since that review, so its bug is still open.

### Bug 1: pasted sales stand beside the wrong dates, so a correction goes to the wrong day

- **Input.** On the first screen, paste a spreadsheet's column of 56 days into Actual sales, with
  the numbers 1 to 20 in its first 20 cells and the rest empty. Each cell ends in a line break, as a
  spreadsheet copies it. Scroll the box to the top with the wheel, and back down to Nov 23. Change
  the number beside Nov 23 to 90, and confirm.
- **Right answer.** Nov 23 is line 18, so 18 stands beside it. That day then sells 90 at $189.99,
  and the margin is $99,579.00. The box says "Type or paste", and README.md says that blank lines at
  the end are ignored and any line can be corrected.
- **What it did.** Every number stood one line too high, so 19 was beside Nov 23. The 90 was saved
  as Nov 24's sales, at $149.99, and the margin was $96,664.00. The page gave no warning. The lines
  only matched their dates again once the entry was accepted.
- **A refusal marks the wrong number too.** Paste a full column of 56, with `n/a` as the 52nd, and
  confirm. No scrolling is needed. The red mark for line 52 is beside the 53rd number. Typing over
  that loses a good day's sales, and leaves the `n/a`.

### Bug 2: on a phone, a finger on one cut's dot drags the next cut

- **Input.** On the first screen, set Days between cuts to 3, type 144.99 as Cut 2's price, and move
  Cut 2 to Nov 27. On a touch screen 390 px wide, put a finger on the very middle of Cut 1's dot,
  and drag it 30 px down.
- **Right answer.** Cut 1 is held, since its dot is in plain sight and clear of the other. It has
  no lower price open to it, so nothing changes.
- **What it did.** Cut 2 fell to $129.99, and the margin went from $102,279.00 to $101,464.00. A
  drag to the left takes Cut 2 as well. With cuts $5 apart, I saw this at gaps of one to three days,
  at 360 and 390 px, and not at four. Undo mends it, and the ledger can still change Cut 1.

### For the owner to decide

I saw each of these. None is in the list above.

1. **Ctrl+Z in one field takes back typing in another,** though the page says that it "undoes a
   change". Type 1700 as Units, press Cuts later, click in Cut 1's price, press Ctrl+Z and click
   away. The cuts stay late, and Units is saved as 1,600. After pasting and confirming sales, Ctrl+Z
   in Units empties the Actual sales box, and confirming that reopens every day.
2. **The floor's arrow keys drop cuts for good, and say nothing.** On the first screen's floor line,
   press Shift+Up twice and Shift+Down twice. The floor is $75 again, but Cut 3 is gone and Cut 2 is
   $125.00. A drag up and back restores them, and a typed floor says that the staircase changed.
3. **Holding Delete on a cut's dot removes the cuts after it too,** one for each repeat.
4. **A refusal of sales outlasts its reason.** Confirm `1600` and `1`, and then set Units to 2000.
   The page still says that line 2 takes the total "over the shipment of 1,600".
5. **Labels cover each other when prices are $5 apart.** Apply every suggestion on Deal hunters, at
   390 px. Cut 1's ticket hides half of the opening price, and their two shares overprint on the
   demand chart.

### What I tried

All of it was on the built page in Chromium, with a phone's touch screen emulated.

- **What's drawn and said, on 30 random seasons,** half of them with closed days. In 156 drags, the
  dot's cell of the heat map was green just when the drop raised the margin. 71 suggestions, carried
  out from their words alone, gave the staircase that Apply did, and the margin, sell-out day and
  leftovers that they foretold. 300 days' readouts and bars matched the CSV, whose rows added up.
  Each season came back whole from its link.
- **Coming back to the page** by Back after another tab's changes, with and without the browser's
  page cache, and a browser that blocks storage. Nothing was overwritten, and the block is reported.
- **Ctrl+Z from each kind of control,** a drag that ends outside the window or meets a right click,
  and a touch drag while a price is half typed.
- **Numbers typed in six locales,** with commas, points and Arabic digits. None was misread.
- **The sales box's dates** at four screen scales and with larger fonts, and dark mode.
- **Speed.** An arrow key took about 0.1 s on the largest season, and 0.4 s at a sixth of the speed.
