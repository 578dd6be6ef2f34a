# Before the Neon Fades

For a moment after a sign goes out, you can still read it in your head. This page measures how much is there, and how fast it drains away. It's George Sperling's partial report experiment of 1960, on a motel sign.

Twelve letters flash for 100 ms. After 50, 200, 500 or 1000 ms of dark, an arrow points to one of the three rows, and you type that row, on your keyboard or on the page's keypad. Space leaves a gap, and Enter checks the row and lights the next sign. A run is 12, 24 or 48 signs, after a warm-up of three. At the end, the page estimates the letters that you had at each delay, replays your last sign fading at your rate, lists the tube shapes that you confused, and says how you did on each row. You can then try six whole signs, to see how much more you had than you could say. The run is kept in your browser, so you can take a break, or add more signs later.

    stet run --watch    # serves it at http://127.0.0.1:8080
    stet test --scripts # runs the tests, some of them in Chromium
    stet prove          # proves the claims
    stet release        # writes the site to site/dist

It's written in Stet, whose pages are experimental. It has only been tried in Chromium, and needs Node 22.15 or later to build.

## Known limits

- **Counting the arrows narrows down the row.** Each delay tests every row exactly equally often, and a run has a fixed length, so someone who tallies the arrows can narrow down the next, and always knows the last. In simulated runs of 12, 24 and 48 signs, a tally calls the row 51%, 47% and 43% of the time, where chance is 33%. So someone who reads only the row that they expect is credited with 6.1, 5.6 or 5.2 letters, and not 4. They only fool themselves, and the page shows no tally of rows or delays for unfinished signs.
- **The verdict can be wrong.** In simulation, a player whose letters don't fade at all is told of a clear fade in 3 to 5% of runs. Two in five blind guessers aren't told that they were guessing, in runs of 12 or 24. Stricter limits would miss more real fades.
- **About one real confusion in eight is dropped.** Of the 16 consonants that aren't in the row that was asked for, 2 are in the same column of another row, and typing one of those counts as reading the wrong row.
- **A reload can dodge an arrow.** Its sign is left out, and its delay and row are asked again. It can dodge a badly seen whole sign too.
- **When two tabs flash at once, one of the signs may be dropped** without being counted as left out.

## The rules

The proofs are about what the page works out and saves. That the screen shows it rightly, in letters, figures, words or pictures, is only tested. The page as a whole isn't proved never to crash or hang, and proofs about the order of its steps rest on Stet's experimental model of a browser.

**Nothing before the arrow hints at the row,** apart from the earlier arrows (see the known limits).

- *Proved:* No row is picked for a sign until its flash and its delay are over, and the code that picks it lights the arrow without waiting for a frame. Outside the warm-up, the row is picked with new random numbers, from a deck that has a card for each trial that's still owed at that delay. That deck depends only on earlier delays and rows, and not on any letter or answer. The row that's picked is the one that's saved.
- *Only tested:* Each card is as likely as another. Nothing on the screen but the letters changes between the cross and the arrow, and the screen is the same whichever row is still owed. The arrow points to the row that was picked.

**Each delay tests every row equally often.**

- *Proved:* Among the signs that count, no row is asked more than its share at any delay. A run is finished just when each has had exactly its share, which is just when it has reached its stated length. Results come only from signs in which each delay tested every row equally often. The next delay and row are always ones that are still owed.
- *Checked at run time:* A saved run is refused if it asks a row too often, holds a mistimed trial, or says that it was once finished at signs that aren't balanced.

**A letter scores only in its own position.**

- *Proved:* A trial's score is the number of slots that hold the very letter that its own sign had there, in the row that was asked for. A typed letter lands under the cursor, and no key moves one to another slot. A sign has twelve different consonants, so repeating one letter scores at most once.
- *Only tested:* The letters that flash are the ones that you're scored against. The keys and the keypad type what they say, and the answer that's typed is the one that's saved. Signs are dealt evenly, and afresh each time.

**Straight after you've typed a letter or a gap, Backspace and Erase empty that place,** and put the cursor there. They don't bring back what you typed over. Pressed again, or once you've moved the cursor, they clear the letter under the cursor, or if there's none, the place before it. An arrow key that's stopped by an edge hasn't moved the cursor, but tapping any place has.

- *Proved:* Erasing straight after typing empties that place and no other, and leaves the cursor on it.
- *Only tested:* What erasing does at other times.

**A flash that ran too long is left out and replaced.**

- *Proved:* A sign is judged clean just when its frames show that the flash lasted from 75 to 125 ms, and that the arrow came within 25 ms of its delay, wherever in those frames the painting fell. Outside the warm-up, a sign gets its arrow, or all three, only if it's clean so far, and counts only if it's still clean once the arrow has been drawn. Leaving one out uses up no trial.
- *Assumed by that proof:* Each change to the sign is painted between the real time at which it was made and the time by which the browser had drawn it, or later by as much as the next frame is held up.
- *Only tested:* A clean sign that stays on the screen does get its arrow, and is counted. The changes that are timed are the ones in which the letters come and go and the arrow appears, and their times and the usual length of a frame are read rightly. A sign is also replaced if the tab is hidden before its arrow has been drawn.
- *Not seen at all:* What happens once the browser has drawn a frame. A monitor holds it until its next refresh, which can add or take away up to one frame, and a slow monitor or compositor can't be seen. No test looks at when pixels really change.

A frame can run well after the time that the browser gives it, and take a while to draw, so each change is timed by the real clock. Page tests can't stage that, or count frames exactly. So three of the scripts play the built site in Chromium, and compare what was in the page with what was saved. test/real_clock.mjs holds it up between frames, test/slow_drawing.mjs inside them, and test/whole_signs.mjs as the three arrows light.

**A sign counts only if all three rows were on the screen when it flashed.** Lighting any sign first scrolls its three rows and their arrows' places into view, as the cross appears. If any of those is outside the visible part of the page between the flash and the arrow, the sign is left out and replaced at once, whichever row would have been asked for. The page says "Part of the sign was off the screen.", and counts it with its own kind, or not at all in the warm-up. Scrolling costs nothing once the arrow has been drawn, or if it's undone before the flash.

- *Proved:* You're asked about a sign, even in the warm-up, only after a flash in which every look at the rows found them in view.
- *Only tested:* The rows are scrolled into view. The page looks in each frame from the flash to the arrow, and measures the right box against the right edges, allowing for scroll bars and a pinch zoom. A sign gets those words and that count just when it was off the screen. test/off_screen.mjs scrolls each kind of sign past each edge in Chromium, and slow/small_windows.mjs, which is run by hand after `stet build`, plays whole runs in four small windows. Most page tests fake a window that the sign fits in.
- *Not seen at all:* The page knows only what the browser says is its visible part. It can't tell that something covers the sign, such as another window, a floating keyboard or a notice, or that the window hangs off the monitor, or that a screen magnifier or a page that frames this one shows only part of it. A browser may also move the page before telling it. So it can miss a scroll in the last frame before the arrow, or one that's undone between two of its looks.

If the window is too small for the rows, or zoomed in too far, every sign is left out until that changes.

**A question is answered only on the page that flashed its sign.** If you press on after a reload, or in another tab, that sign is left out, and both pages say that it was interrupted. Pressing on is "Carry on", "Sharpen it", the offer of whole signs, or asking for the next sign. Opening another tab costs nothing, and nor does switching away and back while you're being asked. The results have one count of the one-row signs that were left out, whether mistimed, off the screen or interrupted.

- *Proved:* The code that asks you about a sign runs only after that page has flashed it. A run takes an answer only to the question that's waiting, and a question is answered or left out just once. Leaving it out adds one to the count of one-row signs left out, or of whole signs, and a one-row sign's delay and row are owed again.
- *Only tested:* No other code asks you about a sign. An answer is given to the question that its own page asked, and is marked only if it was kept. Pressing on leaves a waiting question out, and opening or hiding a tab doesn't. A run is kept even if its first question is interrupted.

**Sharpening a run doesn't hide its results.** Until the new round is finished, they're those from when the run was last finished, with the signs that had been left out by then, and they say how many signs they cover. They stay on the screen while another tab sharpens the run, and looking at them interrupts nothing. A run that an earlier version saved part way through sharpening has no record of being finished, and so waits for its results.

- *Proved:* A new run has no results until it's finished. Its results are then of all its signs, and nothing changes which signs they cover, or their count of signs left out, while the run is unfinished, apart from starting over.
- *Only tested:* The first screen offers them, and every part of the results screen shows just those signs, apart from what it says of whole signs.

**No run is forgotten behind your back.** The brief doesn't ask for this, but the page keeps your run. If a saved run can't be read or is refused, the first screen says, above "Check in": "Your saved run couldn't be read. Checking in will replace it." Opening the page replaces nothing, and a tab that hasn't yet heard of the damage says so at the first press of "Check in". A tab that was already open goes on with its own copy of the run, and its next save replaces the damaged text.

- *Proved:* Starting a new run compares the saved run with a copy, and refuses if the saved one has begun and its signs are different. The page saves in only two places, one for a new run and one for every other change.
- *Checked on every call:* Any other change keeps each sign that's been read, or else it's stopped before it's saved.
- *Only tested:* Both start from the newest saved run, so a tab that's fallen behind wipes nothing. The copy is the run that you were shown. So "Check in" leaves another tab's run alone, and "Start over" asks again if that has changed. All that's said here of an unreadable run is only tested too.

## The results

- **Letters available** are twelve times the share that you got in place at that delay. That's proved, to a hundredth of a letter. Nothing is taken off for lucky guesses, which are worth up to about 0.6 of a letter. It's proved that the verdict is a fade just when some estimate reaches 1.5 letters and the last is at least a letter below the first, before they're rounded to the tenths that you see. That rounding and the error bars are only tested.
- **A fade could be luck** just when its drop is no more than twice the two estimates' combined standard error, with neither rounded. That's only tested, for every pair of scorings in runs of 12, 24 and 36. With so few signs, standard errors are rough.
- **The order in which you read your signs never changes the verdict.** It's proved that two runs whose results cover the same signs, in any order, get the same estimates, verdict and fade.
- **The replay** follows a line through your four estimates. It's proved that the line averages any that rise, runs straight between them to a hundredth of a letter, and never rises, and that the time given for half the fade is when it's halfway down. It's proved too that places are ranked by how often you read them, that the last in rank goes out first, and that the twelve brightnesses add up to the line. Breaking ties, and that the sign on the screen follows the line as the replay's clock runs, are only tested.
- **The tally** counts the letters that were in place, in the wrong spot of their row, from the wrong row, blank or wrong. A letter is from the wrong row if the sign had it in the same column of another row, and it scores nothing. It's proved that each letter that was asked for gets the mark that fits it, and is in just one of those five counts.
- **A confusion** is a typed letter that was neither in the row that was asked for, nor in the same column of another. It's proved that the list has every such pair once and no others, with the right count each way, commonest first and then most alike. So is which tubes a pair has in common, by the table of letters. The measure of likeness is only tested.

Page tests play whole runs, and compare the tables, the chart, the replay and the list of confusions with answers that were worked out by hand. test/buttons.mjs checks that each button on the way through a sign can be seen whenever it can be pressed.

## By row

One line says how you do on each row: "By row: top 9 of 16, middle 14 of 16, bottom 5 of 16." Each pair is the letters that you got in place in that row, and the letters that you were asked for there, at all four delays together. Warm-up signs, signs that were left out and whole signs don't count. If one row's share beats each of the others' by 25 percentage points or more, the line goes on: "The middle row is well ahead. Try to take in all three."

The results show it under the table of delays, for the same signs as that table. The first screen shows the very same line under "Welcome back", whenever the run has results. It isn't in the copied text.

**The three rows' letters in place add up to the tally's.**

- *Proved:* For any signs, a row's pair is the sum of the scores of those that asked for it, and four letters for each of them. The three rows' letters in place add up to the tally's count for the same signs. In any results, a row is found to be well ahead just when it beats each of the others by 25 points or more, with no rounding.
- *Only tested:* The line's words and order, and that it's given the same signs as the tally and the table.

**The line changes no score, estimate or verdict.** It's worked out in a view, which Stet lets change nothing, and none of those is worked out from it. That has no claim of its own.

**The line never tells which rows are still owed.** So it covers only finished signs: a run has no line until it's been finished, and while it's sharpened, the line stays as it was.

- *Proved:* In any results, each row has exactly a third of the letters that were asked for.
- *Only tested:* The first screen has no line until the run has been finished, and neither screen's line changes while it's sharpened.

## Whole signs

Whenever results are shown, they offer six whole signs, once in a run. Each is dealt, flashed and timed like any other, and all three arrows light after 50 ms. You type into twelve places, running on from row to row. Left and Right cross the ends of rows, Up and Down keep the column and stop at the edges, and tapping a place moves the cursor there. Once the last place is filled, Up counts from that place.

The offer reads "Finish the whole signs" once one has been read, asked about or left out. Until all six are read, the results show only your progress. Then they show your span, which is the six signs' mean score to the nearest tenth, in a sentence, on the chart and in the copied text, and they list the six.

**Your span comes from exactly six whole signs, each flashed on time on the page where you answered it.** One that's mistimed, off the screen or interrupted is left out and replaced, and whole signs have their own count of those. Pressing either offer, or asking for the next whole sign, is pressing on. Only one question waits at a time, so pressing on leaves out a waiting question of either kind, which is counted with its own kind.

- *Proved:* There's a span just when six whole signs have been read, and it's their mean score to the nearest tenth. A run never holds a seventh, and takes none until it's been finished. One is saved as a question only after that page's own flash of it was judged clean, with its arrows at 50 ms, and only the waiting one can be answered. No two questions ever wait at once, and an interrupted one adds to its own kind's count alone.
- *Checked at run time:* A saved run is refused if it has more than six whole signs, a mistimed one, or two waiting questions.
- *Only tested:* An answer goes to the question that its own page asked. A mistimed sign is counted with its own kind. All three arrows light together.

**A whole sign never changes the estimates, the fade's verdict, the replay, the tally, the confusions, or the rows and delays that are owed.** Whole signs belong to the run, so sharpening keeps them, and "Start over" says how many it will forget. Older saved runs open with none, and an older version of the page drops them when it saves.

- *Proved:* Asking, answering or leaving out a whole sign changes nothing else in the run. Two runs that differ only in their whole signs give the results screen the same trials, estimates, verdict and fade, and owe the same rows and delays. Only starting over forgets a whole sign.
- *Only tested:* What the screen makes of those is the same too, and it shows nothing but your progress until the sixth. None of its words deny that a whole sign was left out.

**A letter scores only in its own row and column.** It's marked as if its row had been asked for.

- *Proved:* A whole sign's score is the number of places that hold the very letter that the sign had there. A typed letter lands under the cursor, no key moves one, and Up and Down keep the column and stop at the edges.
- *Only tested:* Left, Right and a tap go where they should, and so do Up and Down once the last place is filled. The marks and the score on the screen are those of the answer that's saved.

**Your lead** is the estimate at 50 ms less your span, taking both as they're shown. Under 1.0, no lead shows, and nor does one whenever the verdict is that you were close to blind guessing. One that's no more than twice the two figures' combined standard error could be luck.

- *Proved:* A lead is found just when those two rounded figures put the estimate at least a letter above the span and the verdict isn't guessing, and it's their difference.
- *Only tested:* Whether it could be luck, the sentence, the table, the copied text, and the chart's line. So is that no label on the chart overlaps another.

## The code

It's all in site/src, apart from the scripts in test/ and slow/. The claims about the whole page are in app.stet.

| Part | Files |
|-|-|
| The rules, which have no vars or views | letters, sign, scoring, draft, timing, run, whole, warm_up |
| The analysis, likewise | estimate, fade, afterimage, confusions, findings, span, by_row |
| The state, the clock and the window | session, frames, viewport |
| The screens | app, welcome, stage, board, keypad, results, replay, chart, mixups, tables, row_line |
| The drawings | neon, motel_sign, scenery |

The page uses Stet's look, dialog, icons and data table. It leaves out widgets/shortcuts, because its keys are letters being typed and not a list of commands. It leaves out widgets/toasts, because its one notice, "Copied", fits on the button that was pressed. It leaves out widgets/list_keys, because that moves along one axis, and the cursor moves in a grid.
