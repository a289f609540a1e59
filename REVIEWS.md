# Reviews

## 2027-01-08, of 8fdb964

**No bug found.**

### What I tried
- 12,000 whole games of the built program (seeds 0 to 1999, with six kinds of player), against separately written books. Every purse, tax, rent, sale, fortune and winner agreed, as did `lots`, `threats` and each price from `guard`, a percentage or `all`. The games had debts, dives and shared wins. None panicked or printed past 80 columns.
- 32,000 `undo`s in 2,000 of those games, among lines that were partly or wholly refused. A replay of just the lines that stood printed the same for every `end`.
- 60,000 more games that tried to bait Vera, or to resell lots at the rivals' top bids. Neither beat plain play at `post all 70%`. Three times Vera paid a coin over a lot's estimated worth, but only in tide 12, when she saves the tax that the estimate takes off.
- Odd input: signs, huge numbers, tabs, CR LF, bad UTF-8, no last newline, a line of 100 MB, 400,000 posts on one line and their `undo` (0.3 s), extreme seeds, closed input, a full output device, and the game piped into itself.

### For the owner to decide
README.md or NOTES.md names each of these, but they can hurt a player.

1. **Should a slip that `end` makes final get a warning?** Seed 1: `buy D2 9999`, `end` leaves me with -961 coins and nothing to undo. The only warning is `tax 1000` in the status line. Whether `undo` should reach past `end` is NOTES.md's open question.
2. **Should `threats` repeat that a guard price is no promise?** Seed 23: `end` four times, `buy C3 guard`. `threats` says `No lot of yours is in reach.`, and after `end` Vera takes C3. The assurance needs every rival to do nothing, which happened after 107 of 24,000 `end`s by a player who types `post all 70%`. Of that player's lots that ended a turn at their guard price, 1.4% were taken, which was at least one in a quarter of the games.
3. **Should `guard` be worked out after the whole line?** Seed 1: `end`, `buy C1 guard D1 guard` posts C1 at 43, and then pays Vera for D1, so that she can afford C1. The reply doesn't say so.
4. **Should a debtor with no land be told that they're out?** They can never buy or earn again. Seed 365, with nothing but `end`: Vera is at -1 from tide 5 on. It befell the `70%` player in 13 of 2,000 games, and the game goes on asking `Your move?`
