# Before the Neon Fades

For a moment after a sign goes out, you can still read it in your head. This page measures how much is there, and how fast it drains away. It's George Sperling's partial report experiment of 1960, on a motel sign.

Three rows of four letters flash and go dark. Then an arrow points to one row, and you type it. You couldn't know which row it would be, so the share that you get of that row is the share that you had of the whole sign.

## Start it and play a run

You need Stet, and Node 22.15 or later. Run this from the project's top:

    stet run --watch

1. Open http://127.0.0.1:8080, choose "Pit stop" and press "Check in".
2. Try the three warm-up signs, or press "Skip warm-up". The page then says "0 of 12 read".
3. Press Enter to light a sign, and rest your eyes on the cross.
4. When the arrow comes, type that row, on your keyboard or the page's keypad. Space leaves a gap. Enter checks the row, and another Enter lights the next sign.
5. After twelve signs, press "See your results".

The letters are random, but here's a run that anyone can repeat. Type nothing, and press "I saw nothing" for all twelve signs. The results say:

> You had 0.0 letters as the sign went dark, and 0.0 a second later.
> That's close to blind guessing, so there's no fade to measure.

You'll do better if you try. Someone who gets three letters of each row after the shortest delay, two after the middle ones and one after the longest is told:

> You had 9.0 letters as the sign went dark, and 3.0 a second later.
> Half of what faded was gone in about 200 ms.

Below that, your last sign fades again at your own rate, and the tube shapes that you confused are listed. You can then sharpen the run with more signs, or try whole signs to see how much more you had than you could say.

## What's proved, and what's only tested

The proofs cover what the page works out and saves. **That the screen shows it rightly is only tested.** Take any rule that the middle column doesn't cover to be only tested too.

| Subject | Proved | Only tested |
|-|-|-|
| No hint of the row | A row that counts is drawn afresh from those still owed, once the delay is over. It's the row that's saved. | The draw is even, the screen gives nothing away, and the arrow points to that row. |
| Balance | No row is asked more than its share, a run ends at its length, and results come only from balanced signs. | The arrows and delays that you see keep that balance. |
| Scoring | A sign has twelve different consonants. A score counts just the letters in place, and each gets the mark that fits it. | Signs are dealt evenly, and you're scored on what flashed and what you typed. |
| Typing | A letter lands under the cursor, and no key moves it. Erasing straight afterwards empties that place alone. | Keys type what they say, and erasing at other times is right. |
| Timing | A sign is judged on time just when its frames show that it was, and counts only then. Leaving it out uses up no trial. | The frames are timed rightly, a good sign does count, and a hidden one doesn't. |
| Staying in view | You're asked only if every look at the rows found them in view. | The page scrolls, looks and measures rightly. |
| Interruptions | A page asks only about its own flash. One question waits at most, and it's answered, or left out with its own kind, just once. | No other code asks, each answer goes to its own page's question, and pressing on interrupts. |
| The saved run | The page saves in only two places. A new run forgets no sign that's missing from the page's copy of the old one. | That copy is the run that you were shown, and stale tabs and damaged saves are handled rightly. |
| Sharpening | The results stay as they were until the new round is finished. | Every part of the screen shows just those signs. |
| Estimates and verdict | The estimates are right, so is whether there's a fade, and the signs' order changes neither. | The rounding to tenths, the error bars and the test of luck are right. |
| Replay | The line, its halfway time, the places' ranks and their brightness are right. | Ties are broken rightly, and the sign follows the line. |
| Tally and confusions | Every count is right, and so are the pairs' order and shared tubes. | Likeness is measured rightly. |
| By row | The pairs add up to the tally's and hint at no row, and "well ahead" is exact. | The line is given the same signs as the tally. |
| Whole signs | The span is the mean of exactly six, a lead follows its rule, and they change nothing else. Up and Down keep the column. | The three arrows light together, other moves of the cursor are right, and so is the lead's test of luck. |

Two things are checked as the page runs. A saved run that breaks the rules is refused, and a save that would forget a sign, other than by starting a new run, is stopped.

The proof of timing assumes that a change is painted after it's made, and by the time the browser has drawn it, or later by as much as the next frame is held up. Proofs about the order of steps rest on Stet's experimental model of a browser. The page as a whole isn't proved never to crash or hang.

## The rules

### A run

A run is 12, 24 or 48 signs, after a warm-up of three that don't count. Each sign has twelve different consonants, dealt evenly and afresh. It flashes for 100 ms, and its arrow comes after 50, 200, 500 or 1000 ms of dark.

**Each delay tests every row equally often.** The next delay and row are always ones that are still owed, and a run is finished just when each has had its share, which is at its stated length.

**Nothing before the arrow hints at the row,** apart from earlier arrows. The row is picked with new random numbers in the frame that shows its arrow. Outside the warm-up, it comes from a deck with a card for each trial that's owed at that delay, so no letter or answer affects it. Only the letters change between the cross and the arrow, and the screen is the same whichever row is owed.

### Typing and scoring

**A letter scores only in its own position,** which is its own row and column. So repeating one letter scores at most once in a row. Any other letter is in the wrong spot if the sign had it elsewhere in that row, from the wrong row if the sign had it elsewhere in that column, or else just wrong.

A letter or a gap lands under the cursor, and no key moves a letter to another place. Straight after you've typed one, Backspace and Erase empty that place and put the cursor there, without bringing back what you typed over. Pressed again, or once you've moved the cursor, they clear the letter under the cursor, or if there's none, the place before it. An arrow key that's stopped by an edge hasn't moved the cursor, but tapping any place has.

### Signs that are left out

A sign is left out and replaced in four cases, and uses up no trial.

- **It was mistimed.** The flash must last from 75 to 125 ms, and the arrow come within 25 ms of its delay, wherever in their frames the painting fell. A sign gets its arrow only if it's on time so far, and is judged again once the arrow is drawn. Warm-up signs aren't timed.
- **It was off the screen.** As the cross appears, the page scrolls the three rows and their arrows' places into view. If any is outside the visible part of the page between the flash and the arrow, the sign goes at once, whichever row would have been asked for, and the page says "Part of the sign was off the screen." Scrolling costs nothing if it's undone before the flash, or comes after the arrow.
- **Its tab was hidden** before its arrow was drawn.
- **It was interrupted.** A question is answered only on the page that flashed its sign, and only one waits at a time. Pressing on after a reload, or in another tab, leaves that sign out, whichever kind it is, and both pages say so. Pressing on is "Carry on", "Sharpen it", the offer of whole signs, or asking for the next sign. Opening another tab or looking at results costs nothing, and nor does switching away and back while you're being asked.

The results have one count of the one-row signs that were left out for any reason, and another of the whole signs. Warm-up signs are in neither.

### The saved run

The run is kept in your browser, so you can take a break, even if its first question was interrupted.

**No run is forgotten behind your back.** Every save starts from the newest saved run, so a tab that's fallen behind wipes nothing. "Check in" leaves another tab's run alone. "Start over" says how many signs and whole signs it will forget, and asks again if the run has changed meanwhile.

A saved run is refused if it asks a row too often, holds a mistimed sign, has more than six whole signs or two waiting questions, or says that it was finished at signs that aren't balanced. One from before there were whole signs opens with none.

If a run is refused or can't be read, the first screen says, above "Check in": "Your saved run couldn't be read. Checking in will replace it." Opening the page replaces nothing, and a tab that hasn't heard of the damage says so at the first press of "Check in". A tab that was already open goes on with its own copy, and its next save replaces the damaged text.

### The results

A run has no results until it's been finished. Sharpening adds twelve signs at a time, up to 240. Until the new round is finished, the results are those from when the run was last finished, with the signs that had been left out by then, and they say how many signs they cover. They stay on the screen while another tab sharpens the run.

- **Letters available** are twelve times the share that you got in place at that delay, to a hundredth of a letter, and are shown in tenths. Nothing is taken off for lucky guesses, which are worth up to about 0.6 of a letter.
- **The verdict** is blind guessing if no estimate reaches 1.5 letters. Otherwise it's a fade just when the last is at least a letter below the first, before they're rounded to tenths. The order in which you read your signs changes no estimate, verdict or fade.
- **A fade or a lead could be luck** just when it's no more than twice its two figures' combined standard error. The errors aren't rounded, and nor is the fade's drop.
- **The replay** follows a line that runs straight between your four estimates, and averages any that rise, so that it never rises. The time given for half the fade is when the line is halfway down. The places that you read least often go out first, and the twelve brightnesses add up to the line.
- **The tally** puts each letter that was asked for in just one of five counts: in place, in the wrong spot, from the wrong row, blank or wrong.
- **A confusion** is a letter that's marked just wrong. Each pair is listed once, with its count each way and the tubes that it shares, commonest first and then most alike.

**One line gives your results by row,** as in "By row: top 9 of 16, middle 14 of 16, bottom 5 of 16." Each pair is the letters that you got in place and those that you were asked for, at all four delays, so the three add up to the tally's letters in place. If a row's share beats each of the others' by 25 percentage points or more, with no rounding, the line goes on, whatever the verdict: "The middle row is well ahead. Try to take in all three."

The line is under the table of delays, and under "Welcome back" on the first screen, but is in neither the copied text nor any score, estimate or verdict. It covers just the signs in that table, so it never tells which rows are still owed.

### Whole signs

The results offer six whole signs, once in a run. Each is dealt, flashed and timed like any other, and all three arrows light after 50 ms. You type into twelve places, running on from row to row, and each row is marked as if it had been asked for. Left and Right cross the ends of rows, Up and Down keep the column and stop at the edges, and tapping a place moves the cursor there. Once the last place is filled, Up counts from that place.

The offer reads "Finish the whole signs" once one has been read, asked about or left out. Until all six are read, the results show only your progress, and never deny that one was left out. Then they list the six, and give your span in a sentence, on the chart and in the copied text. No label on the chart overlaps another.

- **Your span** is the six signs' mean score, to the nearest tenth.
- **Your lead** is the estimate at 50 ms less your span, taking both as they're shown. No lead shows if it's under 1.0, or if the verdict is blind guessing.

A whole sign never changes the estimates, the verdict, the replay, the tally, the confusions, or the rows and delays that are owed. Sharpening keeps the whole signs, and only starting over forgets them.

## Known limits

**The results can mislead.**

- **Counting the arrows narrows down the row,** and always gives the last one away. In simulated runs of 12, 24 and 48 signs, counting calls the row 51%, 47% and 43% of the time, where chance is 33%. Someone who reads only that row is credited with 6.1, 5.6 or 5.2 letters on average, and not 4. A round of sharpening is as easy to count as a run of 12. They only fool themselves, and the page shows no count of rows or delays for unfinished signs.
- **The verdict can be wrong,** since standard errors are rough with so few signs. In simulation, a player whose letters don't fade at all is told of a clear fade in 3 to 5% of runs, and the owner measured about 5.4% in runs of 12. Two in five blind guessers aren't told that they were guessing, in runs of 12 or 24. Stricter limits would miss more real fades.
- **"No fade shows" can stand beside what looks like one.** The headline can give 6.5 and 5.5 for a drop of just under a letter. And with estimates of 6, 12, 9 and 6, the replay averages out the rise, and so falls from 9.0 to 6.0.
- **About one real confusion in eight is dropped.** Of the 16 consonants that aren't in the row that was asked for, 2 are in the same column of another row, and typing one of those counts as reading the wrong row.
- **A reload can dodge a badly seen sign** of either kind. The results say only that a sign was left out.

**Other tabs and older versions can lose something.**

- **When two tabs flash at once, one sign may be dropped** without being counted as left out, even if its tab says "That one doesn't count".
- **A tab that's on a version from before whole signs drops them when it saves,** with no warning. The page can't get them back, though the text stays in storage under `run.replaced`. An unreadable run's stays under `run.unread`.
- **A run that an earlier version saved part way through sharpening has no results** until that round is finished.

**The page can't see the screen itself.**

- **It can't tell what happens once a frame is drawn.** A monitor's refresh can add or take away up to one frame, and a slow monitor or compositor goes unnoticed. No test looks at when pixels really change.
- **It knows only what the browser says is visible.** It can't tell that a window, a floating keyboard or a notice covers the sign, that the window hangs off the monitor, or that a magnifier or a framing page shows only part of it. It can miss a scroll in the last frame before the arrow, or one that's undone between two of its looks.
- **If the rows can't fit,** because the window is too small or zoomed in too far, every sign is left out until that changes.
- **It has only been tried in Chromium,** and not with a screen reader, or on a real phone or monitor. Stet's pages are experimental.

## The code

    stet prove          # proves the claims
    stet test --scripts # runs the tests, some of them in Chromium
    stet release        # writes the site to site/dist

The page is in site/src. The claims about the whole page are in app.stet, and the rest are beside their code.

| Part | Files |
|-|-|
| One sign's rules, which have no vars or views | letters, sign, scoring, draft, timing, trial, warm_up |
| A run's rules, likewise | balance, deck, and run, whose parts are questions, restarting, sharpening and whole |
| The analysis, likewise | estimate, luck, fade, afterimage, tally, confusions, findings, span, by_row |
| The state | session chooses the screen and the kind of sign, showing flashes it, answering takes the answer, saving keeps the run, and other_tabs follows changes to it |
| The clock and the window | frames, viewport |
| The screens | app, welcome, stage, board, keypad, results, replay, chart, mixups, tables, row_line |
| The drawings | neon, motel_sign, scenery |

A file's tests are in the .tests file of the same name. Reloads and stale tabs are all in other_tabs.tests, and old or damaged saves in saved_runs.tests. The tests' helpers are examples.tests, which builds runs, and player.tests, which plays the page, mostly in a faked window that the sign fits in. A claim or a test's own arithmetic may look like a copy of the code that it checks. Keep them separate, so that one slip can't change both.

Scripts play the built site in Chromium, for what a page test can't stage. They share test/lib.

| Script | What it does |
|-|-|
| test/real_clock.mjs | It holds the page up between frames. |
| test/slow_drawing.mjs | It holds the page up inside frames. |
| test/whole_signs.mjs | It holds the page up as the three arrows light. |
| test/off_screen.mjs | It scrolls each kind of sign past each edge. |
| test/buttons.mjs | It checks that each button on the way through a sign can be seen whenever it can be pressed. |
| test/refused_copy.mjs | It has the browser refuse to copy the result. |
| slow/small_windows.mjs | It plays whole runs in four small windows. Run it by hand, after `stet build`. |

The page uses Stet's look, dialog, icons and data table. It leaves out widgets/shortcuts, because its keys are letters being typed and not a list of commands. It leaves out widgets/toasts, because its one notice, "Copied", fits on the button that was pressed. It leaves out widgets/list_keys, because that moves along one axis, and the cursor moves in a grid.
