# Reviews

## 2027-01-08, of 8fdb964

**No bug found.**

### What I tried
- 12,000 whole games of the built program (seeds 0 to 1999, with six kinds of player), against separately written books. Every purse, tax, rent, sale, fortune and winner agreed, as did `lots`, `threats` and each price from `guard`, a percentage or `all`. The games had debts, dives and shared wins. None panicked or printed past 80 columns.
- 32,000 `undo`s in 2,000 of those games, among lines that were partly or wholly refused. A replay of just the lines that stood printed the same for every `end`.
- 60,000 more games that tried to bait Vera, or to resell lots at the rivals' top bids. Neither beat plain play at `post all 70%`. Three times Vera paid a coin over a lot's estimated worth, but only in tide 12, when she saves the tax that the estimate takes off.
- Odd input: signs, huge numbers, tabs, CR LF, bad UTF-8, no last newline, a line of 100 MB, 400,000 posts on one line and their `undo` (0.3 s), extreme seeds, closed input, a full output device, and the game piped into itself.

## 2027-01-08, of 3715045 (a second look)

**No bug found.**

### What I tried
I looked where the review above didn't: at the map, the estimates, the rivals' choices, older builds and a real terminal.

- 18,000 whole games of the built program, with five kinds of player. All 234,000 maps agreed with what had been announced, plate by plate, and the highest plates always surfaced first.
- 81,000 rows of "Worth to you" and "If you build", against a separate model that values the whole estate with and without the lot. All agreed.
- 747,000 deals by rivals. None was for a lot that's sure to be washed, each was posted at the tenth over cost that NOTES.md asks for, and neither Moss nor Vera overpaid. No rival paid tax on a lot that was sure to be washed.
- The dives of 10,000 seeds have the odds that `rules` gives. In 2,000 of them, five ways of playing met the same dives.
- 2,500 of the games on two older builds. Play is word for word as it was before `undo`. The sales record, my fortune and Gull's are as they were before Moss and Vera dropped their last prices.
- A terminal, with backspace, an arrow key, pasted lines, Ctrl-D in mid-line and Ctrl-C. A pipe fed a byte at a time, a non-blocking one, stopping and resuming, two idle minutes, and odd options.
