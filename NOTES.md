# Notes

## Open question
- Should `help` also say that a high percentage can cost more than a lot's rent? Its last line may be read as saying that only `guard` can, but with seed 1, `buy D2 100% C2 100%` has tax 9 on rent 8.

## Rules that must always hold
1. On my turn I can buy any lot that isn't mine, if I have the coins. I pay exactly its posted price, and its owner gets all of that.
2. A lot has at most one owner, and nobody else can price it or build on it.
3. I'm taxed on the prices that I had posted before the turtle moved, whatever the move does to my lots.
4. No rival knows of a dive before it's signaled to everyone, and everyone gets a turn between the signal and the dive. I'm shown the same signal that the rivals act on.
5. I only lose a lot by being paid my price, or to a signaled dive that reaches it, unless I take back buying it.
6. The sales record has every sale, at the price that was paid. A purchase that's taken back was never a sale. I'm shown the whole record when the last tide ends.
7. On my turn I can build on any lot of mine that has no inn, if I have the coins.
8. As a tide ends, my purse changes by just my tax and the rent that src/rules.txt gives.
9. Rivals are taxed and bought out by the same rules as I am.
10. In the last tide, neither Moss nor Vera pays tax on a higher price than it takes to keep off everyone who is still to move.
11. Their dropping those prices changes no sale, and neither my fortune nor Gull's.
12. If I end my turn with a lot at its guard price, no rival can pay that before my next turn, unless some rival first buys, builds or changes a price. No lower price assures that.
13. The `Next:` line, `threats`, guard prices, percentages, the warning of debt and the line that says I'm out tell me no more about the turtle than its signal does.
14. `guard`, a percentage and `all` do exactly what typing those lots and numbers would.
15. After `undo`, the game goes on exactly as if I had never typed the line that it took back.
16. Once a line is done, a lot that it last priced with `guard` is at the guard price that `lots` shows.
17. If no rival buys from me before the tide ends, I never end it in debt without having been warned or told that I'm out.

## Other rules
- The game's numbers (rents, appraisals, odds and turn order) are in src/rules.txt, which `rules` prints.
- Everyone starts with 60 coins. The 9 highest of the 21 plates start dry, and each rise opens the next 2. A dive opens none, and what it washes is on sale again at once for 24, even if the harbor had marked it down.
- A dive takes both the deed and the building, and the owner gets nothing.
- Unpaid tax is debt, and nothing is foreclosed. A debtor can't buy, even at a price of 0.
- The warning of debt also shows if I'm already in debt and the sum is below 0, and in the last tide. A look at the game or a mistyped line has no status line, and so no warning.
- When I'm out, the screen says just `You have no land.`, with no word of a bargain. Nothing is said of a rival who's out.
- Land counts in a fortune by its rent, never by its posted price.
- A posted price is a whole number from 0 to 9999, which is more than anyone can earn. I may type it as `guard`, or as a whole percentage from `0%` to `100%`, whose number is read like any other price's. Anything else spoils the whole line.
- `all` is a lot's name in `post` alone. If I have no land, it's refused with `You have no land.`, and the rest of the line goes ahead.
- `threats` lists a lot under a rival by the reach that counts for that lot, so a lot that's sure to be washed may be left out though the table's reach meets its price. Each lot is judged alone, and the rival may not have enough for all that are listed.
- The rent in `threats` is what the shallowest signaled dive would leave, even for a rival who has no turn in the next tide.
- A turn has any number of actions. A mistyped line does nothing. If one lot on a line is refused, the others still go ahead.
- `undo` takes back the whole of my latest line of this turn that went ahead and isn't yet taken back. A line went ahead if any part of it did, even a `post` of the same price. `end` is final, and so is all that came before it.
- A refused line isn't tried again, even if `undo` takes back the deal that stood in its way.
- `undo` replies with a line for each action that it took back, latest first, as in `You took back building on D2.`, or else with `There's nothing to undo.` The status line follows. It takes no other word.
- No printed line is wider than 80 columns. A long list of lots goes on in the next line.
- Equal fortunes share the win.
- The end of the input is the same as `quit`. The seed is only printed afterward, since it gives away the dives.
- In the turn when a rival buys or builds on a lot, they post it at least a tenth above what they spent on it, except for Moss and Vera in tide 12.
- In tide 12 the order is Gull, me, Moss, Vera. These prices cover a lot that's bought or built on in that turn too, and the line that announces the deal gives the new price.
  - Vera ends her turn with every lot of hers posted at 0.
  - Moss posts each lot at the lower of the usual price and one more than the coins that Vera has as Moss's turn ends, including what Moss has just paid her. If she's in debt, Moss posts 0.
  - Gull prices as in any tide, since coins can still change hands among the three who follow.
- Vera prizes a lot beside her own, but doesn't overpay for it.
