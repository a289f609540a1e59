# Notes

## Rules that must always hold
1. On my turn I can buy any lot that isn't mine, if I have the coins. I pay exactly its posted price, and its owner gets all of that.
2. On my turn I can build on any lot of mine that has no inn, if I have the coins.
3. A lot has at most one owner, and nobody else can price it or build on it.
4. I only lose a lot by being paid my price, or to a signaled dive that reaches it, unless I take back buying it.
5. The sales record has every sale, at the price that was paid. I'm shown the whole record when the last tide ends.
6. As a tide ends, my purse changes by just my tax and the rent that src/rules.txt gives. I'm taxed on the prices that I had posted before the turtle moved, whatever the move does to my lots.
7. Rivals are taxed and bought out by the same rules as I am.
8. No rival knows of a dive before it's signaled to everyone, and everyone gets a turn between the signal and the dive. I'm shown the same signal that the rivals act on.
9. The `Next:` line, `threats`, guard prices, percentages, the warning of debt and the line that says I'm out tell me no more about the turtle than its signal does.
10. If I end my turn with a lot at its guard price, no rival can pay that before my next turn, unless some rival first buys, builds or changes a price. No lower price assures that.
11. `guard`, a percentage and `all` do exactly what typing those lots and numbers would. Once a line is done, a lot that it last priced with `guard` is at the guard price that `lots` shows.
12. After `undo`, the game goes on exactly as if I had never typed the line that it took back, so a purchase that's taken back was never a sale.
13. If no rival buys from me before the tide ends, I never end it in debt without having been warned or told that I'm out.
14. In the last tide, neither Moss nor Vera pays tax on a higher price than it takes to keep off everyone who is still to move. Dropping to those prices changes no sale, and neither my fortune nor Gull's.

## Other rules
- src/rules.txt, which `rules` prints, gives the game's numbers (rents, appraisals, odds and turn order). It also says how a reach, a guard price and a line's prices are worked out.

### Land and coins
- Everyone starts with 60 coins. The 9 highest of the 21 plates start dry, and each rise opens the next 2.
- A dive opens no plate. It takes both the deed and the building of each lot that it washes, and the owner gets nothing. The lot is on sale again at once for 24, even if the harbor had marked it down.
- Nothing is foreclosed for debt. A debtor can't buy even at a price of 0.

### The rivals' prices
- In the turn when a rival buys or builds on a lot, their usual price for it is at least a tenth above what they spent on it.
- In tide 12, Vera posts each of her lots at 0. Moss posts each at the lower of the usual price and one more than Vera's coins, counting what Moss has just paid her, or at 0 if she's in debt. That covers a lot that's bought or built on in that turn, and the line that announces the deal gives the dropped price.
- Vera prizes a lot beside her own, but doesn't overpay for it.

### What I type
- A posted price is a whole number from 0 to 9999, which is more than anyone can earn. A percentage is whole too, and its number is read like any other price's. Anything else but `guard` spoils the whole line.
- A turn has any number of actions. If one lot on a line is refused, the others still go ahead. The reply has a line for each lot, with the price that was posted or the reason for the refusal.
- `all` is a lot's name in `post` alone. If I have no land, it's refused with `You have no land.`
- `undo` counts a line as having gone ahead if any part of it did, even a `post` of the same price. It passes over any other line, and doesn't try a refused one again when it takes back the deal that stood in its way. It takes no other word. It replies with a line for each action that it took back, latest first, as in `You took back building on D2.`, or else with `There's nothing to undo.` The status line follows.
- The end of the input is the same as `quit`.

### What I'm shown
- After the last tide I'm shown the sales record, the map and the final fortunes.
- No printed line is wider than 80 columns. A long list of lots goes on in the next line.
- `threats` lists a lot under a rival by the reach that counts for that lot, so a lot that's sure to be washed may be left out though the table's reach meets its price. Each lot is judged alone, and the rival may not have enough for all that are listed. The table's rent is what the shallowest signaled dive would leave, even for a rival who has no turn in the next tide.
- The warning of debt also shows if I'm already in debt and the sum is below 0, and in the last tide. A look at the game or a mistyped line has no status line, and so no warning.
- When I'm out, the screen says just `You have no land.`, with no word of a bargain. Nothing is said of a rival who's out.
