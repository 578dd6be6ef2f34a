# Reviews

## 2027-01-09, at 7ee039a

One small bug was found. Everything below was seen in the built site, in Chromium on the real clock.

### Bug: the same scores in another order get another verdict

**Input.** Play two runs of 24 ("One night"). In both, score 3, 2, 4, 2, 4, 3 on the signs at 50 ms, in that order, and 2 on every sign at 200 and 500 ms. At 1000 ms, score 2, 0, 0, 3, 3, 2 in the first run, and the same six scores as 3, 2, 0, 0, 2, 3 in the second.

**The right answer.** Both get the same verdict, since they have the same scores at every delay, and so the same estimates and error bars. The drop of 4.0 letters is exactly twice the combined standard error of 2.0. README.md says that a lead of just that size could be luck, and the page says so of the same tie in a run of 12 (3, 3, 2 against 2, 2, 2). So both should have the warning.

**What the page did.** Both say "You had 9.0 letters as the sign went dark, and 5.0 a second later. Half of what faded was gone in about 150 ms." Only the first goes on: "With this few signs, though, the drop could be luck." The second presents its fade as clear. So does a run of 24 with 3, 3, 4, 4, 4, 4 against 2, 3, 3, 3, 3, 4, which is another exact tie.

### For the owner to decide

README.md already named the first five. Each was tried, since it could hurt a player.

1. **Counting the arrows hints at the row,** though SPEC.md says that nothing does. In one run of 12, a player who read only the row that was most owed called 9 arrows, the last six in a row. They were told "You had 8.0 letters as the sign went dark, and 12.0 a second later", having read four. Every round of sharpening is as short as that run.
2. **A tab that's still on an older version wipes the whole signs.** With 7087116 open in one tab, six whole signs were read in another. "Sharpen it" in the old tab took away the span and all six, with no warning. The page has no way to get them back, though the text stays in storage under `run.replaced`.
3. **A reload dodges a badly seen sign.** Its score is never counted, and the results say only that one sign was left out.
4. **When two tabs flash at once, one sign isn't counted as left out,** even if its tab says "That one doesn't count".
5. **The first screen has no "By row" line after 11 signs of 12,** though TICKET.md implies one. This is README.md's open question. The line would name the last arrow, so leaving it out looks right.
6. **A saved run that can't be read vanishes without a word.** With its text cut short, the first screen is a newcomer's, and "Check in" replaces the run. The text stays in storage under `run.unread`.
7. **The headline can show a whole letter lost, above "No fade shows between those two".** A run of 132, with 71, 66, 64 and 61 letters in place at the four delays, shows 6.5 and 5.5. The verdict goes by the unrounded figures, while the lead goes by those that are shown.

### Tried, and found right

- 300 random saved runs of 12 to 240 signs, each with six whole signs, at widths from 320 to 1280 px, against a separate model. That covered the estimates, verdict, tally, confusions, replay, span, lead, both "By row" lines, sideways scrolling and the chart's labels.
- Whole runs played by real key presses, switching between mouse and keyboard, a double click on "See your results", sorting the table of 240 signs, and reduced motion.
- Flashes held up to 153, 222 and 422 ms, which were all left out. The longest run can still be played on a processor that's slowed six times.
- A reload during a flash, Back to a question that another tab had taken over, two tabs reading different kinds of sign, and starting over in one of them.
- Storage that's blocked, or that fills up during a run and is then freed. The page warns, plays on, and saves every sign once it can.

Not tried: other browsers, a real phone or monitor, and the simulated rates under "Known limits" in README.md.
