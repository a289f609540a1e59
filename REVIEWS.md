# Reviews

## 2027-01-08, of 8fdb964

**No bug found.**

### What I tried
- 12,000 whole games of the built program (seeds 0 to 1999, with six kinds of player), against separately written books. Every purse, tax, rent, sale, fortune and winner agreed, as did `lots`, `threats` and each price from `guard`, a percentage or `all`. The games had debts, dives and shared wins. None panicked or printed past 80 columns.
- 32,000 `undo`s in 2,000 of those games, among lines that were partly or wholly refused. A replay of just the lines that stood printed the same for every `end`.
- 60,000 more games that tried to bait Vera, or to resell lots at the rivals' top bids. Neither beat plain play at `post all 70%`. Three times Vera paid a coin over a lot's estimated worth, but only in tide 12, when she saves the tax that the estimate takes off.
- Odd input: signs, huge numbers, tabs, CR LF, bad UTF-8, no last newline, a line of 100 MB, 400,000 posts on one line and their `undo` (0.3 s), extreme seeds, closed input, a full output device, and the game piped into itself.

### For the owner to decide
README.md or NOTES.md names each of these, but they can hurt a player.

1. **Should a slip that `end` makes final get a warning?** Seed 1: `buy D2 9999`, `end` leaves me with -961 coins and nothing to undo. The only warning is `tax 1000` in the status line. Whether `undo` should reach past `end` is NOTES.md's open question.
2. **Should `threats` repeat that a guard price is no promise?** Seed 23: `end` four times, `buy C3 guard`. `threats` says `No lot of yours is in reach.`, and after `end` Vera takes C3. The assurance needs every rival to do nothing, which happened after 107 of 24,000 `end`s by a player who types `post all 70%`. Of that player's lots that ended a turn at their guard price, 1.4% were taken, which was at least one in a quarter of the games.
3. **Should `guard` be worked out after the whole line?** Seed 1: `end`, `buy C1 guard D1 guard` posts C1 at 43, and then pays Vera for D1, so that she can afford C1. The reply doesn't say so.
4. **Should a debtor with no land be told that they're out?** They can never buy or earn again. Seed 365, with nothing but `end`: Vera is at -1 from tide 5 on. It befell the `70%` player in 13 of 2,000 games, and the game goes on asking `Your move?`

## 2027-01-08, of 3715045 (a second look)

**No bug found.**

### What I tried
I looked where the review above didn't: at the map, the estimates, the rivals' choices, older builds and a real terminal.

- 18,000 whole games of the built program, with five kinds of player. All 234,000 maps agreed with what had been announced, plate by plate, and the highest plates always surfaced first.
- 81,000 rows of "Worth to you" and "If you build", against a separate model that values the whole estate with and without the lot. All agreed.
- 747,000 deals by rivals. None was for a lot that's sure to be washed, each was posted at the tenth over cost that NOTES.md asks for, and neither Moss nor Vera overpaid. No rival paid tax on a lot that was sure to be washed.
- The dives of 10,000 seeds have the odds that `rules` gives. In 2,000 of them, five ways of playing met the same dives.
- 2,500 of the games on two older builds. Play is word for word as it was before `undo`. The sales record, my fortune and Gull's are as they were before Moss and Vera dropped their last prices.
- A terminal, with backspace, an arrow key, pasted lines, Ctrl-D in mid-line and Ctrl-C. A pipe fed a byte at a time, a non-blocking one, stopping and resuming, two idle minutes, and odd options.

### For the owner to decide
The four questions above still stand. None of these breaks the spec.

5. **Should `help` warn that `guard` can cost more than a lot earns?** Unlike a percentage, it ignores the lot's worth. Seed 1: `buy D2 guard C2 guard` has tax 13 on rent 8. Seed 29: `end` eight times, `buy F3 guard` posts 53 on a lot that's sure to be washed, for 6 in tax. In 2,000 games, a player who always types `guard` fell into debt in 812 and won 131. With the same rule for buying and `70%`, it was 33 and 670.
6. **Should one key lose a game?** Ctrl-D quits without asking, and nothing is saved. Ctrl-C doesn't print the seed either, so a game that was begun without `--seed` can't be played again.
7. **Should Vera take any sure gain on the game's last move?** Seed 5941: `end` twelve times. She keeps her 98 coins and loses to Moss's 100, though buying Gull's D3 for 31 would win with 103. README.md only promises that she takes a gain of over a fifth. She left a sure gain in 649 of 13,538 calm last tides. One more purchase would have won her 2 of those games, neither of them from the player.
8. **Does it matter that a determined cheat can sometimes get the dives from the first map?** README.md calls the shell no clue to them, but a new game has one of only a billion seeds. A scratch program drew all their shells in two minutes. For 200 games begun without `--seed`, the first map left about 180 seeds at the median, ten or fewer in 20 games, and just the right one in 3, such as 277196719. The rivals do nothing of the kind.
