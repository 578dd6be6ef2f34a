# Reviews

## 2027-01-09, at 7ee039a

One small bug was found. Everything below was seen in the built site, in Chromium on the real clock.

### Bug: the same scores in another order get another verdict

**Input.** Play two runs of 24 ("One night"). In both, score 3, 2, 4, 2, 4, 3 on the signs at 50 ms, in that order, and 2 on every sign at 200 and 500 ms. At 1000 ms, score 2, 0, 0, 3, 3, 2 in the first run, and the same six scores as 3, 2, 0, 0, 2, 3 in the second.

**The right answer.** Both get the same verdict, since they have the same scores at every delay, and so the same estimates and error bars. The drop of 4.0 letters is exactly twice the combined standard error of 2.0. README.md says that a lead of just that size could be luck, and the page says so of the same tie in a run of 12 (3, 3, 2 against 2, 2, 2). So both should have the warning.

**What the page did.** Both say "You had 9.0 letters as the sign went dark, and 5.0 a second later. Half of what faded was gone in about 150 ms." Only the first goes on: "With this few signs, though, the drop could be luck." The second presents its fade as clear. So does a run of 24 with 3, 3, 4, 4, 4, 4 against 2, 3, 3, 3, 3, 4, which is another exact tie.

### For the owner to decide

README.md already named the first five. Each was tried, since it could hurt a player.

1. **Counting the arrows hints at the row,** though SPEC.md says that nothing does. In one run of 12, a player who read only the row that was most owed called 9 arrows, the last six in a row. They were told "You had 8.0 letters as the sign went dark, and 12.0 a second later", having read four. Every round of sharpening is as short as that run.
2. **A tab that's still on an older version wipes the whole signs.** With 7087116 open in one tab, six whole signs were read in another. "Sharpen it" in the old tab took away the span and all six, with no warning. The page has no way to get them back, though the text stays in storage under `run.replaced`.
3. **A reload dodges a badly seen sign.** Its score is never counted, and the results say only that one sign was left out.
4. **When two tabs flash at once, one sign isn't counted as left out,** even if its tab says "That one doesn't count".
5. **The first screen has no "By row" line after 11 signs of 12,** though TICKET.md implies one. This is README.md's open question. The line would name the last arrow, so leaving it out looks right.
6. **A saved run that can't be read vanishes without a word.** With its text cut short, the first screen is a newcomer's, and "Check in" replaces the run. The text stays in storage under `run.unread`.
7. **The headline can show a whole letter lost, above "No fade shows between those two".** A run of 132, with 71, 66, 64 and 61 letters in place at the four delays, shows 6.5 and 5.5. The verdict goes by the unrounded figures, while the lead goes by those that are shown.

### Tried, and found right

- 300 random saved runs of 12 to 240 signs, each with six whole signs, at widths from 320 to 1280 px, against a separate model. That covered the estimates, verdict, tally, confusions, replay, span, lead, both "By row" lines, sideways scrolling and the chart's labels.
- Whole runs played by real key presses, switching between mouse and keyboard, a double click on "See your results", sorting the table of 240 signs, and reduced motion.
- Flashes held up to 153, 222 and 422 ms, which were all left out. The longest run can still be played on a processor that's slowed six times.
- A reload during a flash, Back to a question that another tab had taken over, two tabs reading different kinds of sign, and starting over in one of them.
- Storage that's blocked, or that fills up during a run and is then freed. The page warns, plays on, and saves every sign once it can.

Not tried: other browsers, a real phone or monitor, and the simulated rates under "Known limits" in README.md.

## 2027-01-09, at f279a74

This review looked where the one above didn't, and found one more bug. The code hasn't changed in between, so that review's bug still stands. The site was played in Chromium on the real clock, with emulated screens and touch.

### Bug: a sign that flashes off the screen is scored

**Input.** Use a window of 360 by 330, like a phone's split screen. Choose "Pit stop", skip the warm-up, and answer on the keypad. Scroll only as far as it takes to reach each button, and type every letter that was on the screen, with a gap for any that wasn't. "Check" is below the fold, and once it's been pressed, "Next sign" is in view.

**The right answer.** All three rows are on the screen when a sign flashes, or else the sign doesn't count. SPEC.md says that the player sees three rows, and the estimates and "By row" rest on that. This player misses nothing that they're shown, so they should get 12.0 letters, and 16 of 16 in each row.

**What the page did.** Every sign after the first flashed with its top row above the window, while the cross was still in view. All twelve counted. The results said "You had 8.0 letters as the sign went dark, and 8.0 a second later", "By row: top 4 of 16, middle 16 of 16, bottom 16 of 16" and "Every flash was on time, so no sign was left out."

At 320 by 256, which is 1280 by 1024 zoomed to 400%, eleven signs flashed with no letter on the screen at all. They counted too, and the page said "The top row is well ahead. Try to take in all three." Rows were also lost at 427 by 240, 512 by 288 and 546 by 260. None was at 412 by 380, 320 by 454, 568 by 270 or 640 by 300. A player can avoid it by scrolling back up for each sign, but nothing tells them to.

### For the owner to decide

1. **Backspace after a correction erases the wrong letter.** Type BCDF, press Left three times, type X and press Backspace. That leaves B, X, a gap and F: the X that was just typed stays, and the D is lost.
2. **A player can be told both that they were guessing and that they have a clear lead.** Take a run of 48 with one letter in place in each of four signs at 50 ms, none in any other, and six blank whole signs. "That's close to blind guessing" is followed by "That's 1.0 more than you could say", with no word of luck.
3. **The replay can show a fade under "No fade shows".** With estimates of 6, 12, 9 and 6, the headline gives 6.0 as the sign went dark and 6.0 a second later. The replay reads "9.0 letters at 50 ms", and falls to 6.0. That follows from averaging out a rise, as README.md says.
4. **A run that was saved part way through sharpening, by d9825e8 or 6e69ca0, has no results** until the round is finished. README.md names this gap. No sign is lost.

### Tried, and found right

- When the pixels change, which no test looks at. In Chromium's own pictures of 72 signs, 48 of them on a busy machine, each flash lasted from 79 to 105 ms. One arrow came 29 ms late and counted, which is within the extra frame that README.md allows.
- Stopping the compositor's process during a flash, twelve times. Each stop that ran past the flash's end left the sign out. Minimizing the window leaves out a flash, and keeps a question. With frames faked at 30, 50 and 144 Hz, no sign was left out.
- The rates under "Known limits", from 20,000 simulated runs each. They agree, except that a false clear fade reached about 5.5% in runs of 12, where README.md says 3 to 5%.
- Runs that were played in three earlier versions, then opened and finished in this one.
- Fast and repeated taps on the keypad, by touch and by mouse, against a model. Capitals, and typing after the focus has been on a button.
- A double tap or a held Enter on "Start over". On some phones "Forget them" opens under the finger, but it ignores a tap for about half a second.
- The copied text, the replay's controls, all ten pages of the table of 240 signs, plain HTTP, forced colors, and clearing storage from another tab.

Not tried: other browsers, a screen reader, and a real phone or monitor.
