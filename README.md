# Before the Neon Fades

For a moment after a sign goes out, you can still read it in your head. This page measures how much is there, and how fast it drains away. It's George Sperling's partial report experiment of 1960, on a motel sign.

Twelve letters flash for 100 ms. After 50, 200, 500 or 1000 ms of dark, an arrow points to one of the three rows, and you type that row, on your keyboard or on the page's keypad. Space leaves a gap, and Enter checks the row and lights the next sign. A run is 12, 24 or 48 signs, after a warm-up of three. At the end, the page estimates the letters that you had at each delay, replays your last sign fading at your rate, and lists the tube shapes that you confused. The run is kept in your browser, so you can take a break, or add more signs later.

    stet run --watch    # serves it at http://127.0.0.1:8080
    stet test           # runs the tests, some of them in Chromium
    stet prove          # proves the claims
    stet release        # writes the site to site/dist

It's written in Stet, whose pages are experimental. It has only been tried in Chromium, and needs Node 22.15 or later to build.

## An open question

Two of the brief's rules pull against each other. If each delay tests every row exactly equally often, someone who keeps a tally of the arrows can narrow down the last few. The page keeps the exact balance, and makes counting hard: it draws from the whole run at once, and names no delay and shows no tally until the end. A run of 12 signs, or 12 added ones, is the easiest to count.

## The rules

**Nothing before the arrow hints at the row.** The row isn't chosen until the frame that shows its arrow, and the choice knows nothing of the letters. This isn't proved. Tests check that nothing but the letters changes between the cross and the arrow, and that over many runs each delay brings each row about equally often at every point.

**Each delay tests every row equally often.** It's proved that no row is asked more than its share at any delay, that a run is finished just when each has had exactly its share, and that only a finished run has results. It's also proved that the next delay and row are always ones that are still owed. That the arrow is drawn at that row, after that delay, is only tested. An arrow that's been shown has to be answered, even after a reload.

**A letter scores only in its own position.** It's proved that a row's score is the number of slots that hold the very letter that the sign had there.

**A flash that ran too long is left out and replaced.** It's proved that a run holds no trial whose flash was measured at over 125 ms or under 75, or whose arrow was more than 25 ms off its delay. It's proved too that every showing within those limits is accepted, and that leaving one out uses up no trial. A sign is also replaced if the tab is hidden before its arrow. Taking the measurements is only tested. They come from each frame's own time and from the real clock, since a frame can run later than its time says. They can't see a slow monitor, or a holdup in painting the arrow.

## The results

- **Letters available** are twelve times the share that you got in place at that delay. That arithmetic is proved. Nothing is taken off for lucky guesses, which are worth up to about 0.6 of a letter. The error bars, and the sentence on whether a fade could be luck, are only tested, and with so few signs they're rough.
- **The replay** follows straight lines between your four estimates, after averaging any that rise. It's proved that the line never rises, that it passes through the estimates when none of them rises, and that the brightnesses worked out for the twelve letters add up to the line. The averaging, the halfway time, and putting out your weakest places first are only tested.
- **A confusion** is a typed letter that wasn't anywhere in the row that was asked for. Pairs are listed commonest first, and then most alike. This is only tested.

Nothing about what's drawn is proved. Page tests play whole runs, and compare the tables, the chart, the replay and the list of confusions with answers that were worked out by hand.

## The code

It's all in site/src.

| Part | Files |
|-|-|
| The rules, which have no vars or views | letters, sign, scoring, draft, timing, run, warm_up |
| The analysis, likewise | estimate, fade, afterimage, confusions, findings |
| The state and the clock | session, frames |
| The screens | app, welcome, stage, board, keypad, results, replay, chart, mixups, tables |
| The drawings | neon, motel_sign, scenery |

The page uses Stet's look, dialog, icons and data table. It leaves out widgets/shortcuts, because its keys are letters being typed and not a list of commands. It leaves out widgets/toasts, because its one notice, "Copied", fits on the button that was pressed.
