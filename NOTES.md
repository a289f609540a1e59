# Notes

## Open questions about the spec
- **Does a dive take the deed, or only the building?** "Wash clean" is read as both. The lot goes back on sale, and its owner gets nothing.
- **What if an owner can't pay the tax?** They go into debt, so that the tax always follows the posted price. Nothing is foreclosed. A debtor can't buy at all, even a lot that's posted at 0. The alternative is to let anyone take a free lot.
- **What is land worth in a final fortune?** A multiple of its rent. Its posted price doesn't count, or anyone could win by naming a huge one in the last tide.
- **Should rivals play the last tide as sharply as you can?** They price their lots as in any other tide, even when nobody is left to buy them. Vera moves last, so all her last tax is wasted, and it costs her about one game in twenty. The alternative is for them to ask only what keeps off the players who are still to move.
- **Should Vera overpay for a lot beside her own?** She gives adjoining lots more weight than the others do, but also wants more profit, so in practice she doesn't pay more than a lot is worth. The alternative is a Vera who can be baited with a high price.

## Rules that must always hold
1. On my turn I can buy any lot that isn't mine, if I have the coins. I pay exactly its posted price, and its owner gets all of that.
2. A lot has at most one owner, and nobody else can price it or build on it.
3. I'm taxed on the prices that I had posted before the turtle moved, whatever the move does to my lots.
4. No rival knows of a dive before it's signaled to everyone, and everyone gets a turn between the signal and the dive. I'm shown the same signal that the rivals act on.
5. I only lose a lot by being paid my price, or to a signaled dive that reaches it.
6. The sales record has every sale, at the price that was paid. I'm shown all of it when the last tide ends.
7. On my turn I can build on any lot of mine that has no inn, if I have the coins.
8. As a tide ends, my purse changes by just my tax and the rent that src/rules.txt gives.

## Other rules
- The game's numbers (rents, appraisals, odds and turn order) are in src/rules.txt, which `rules` prints.
- Everyone starts with 60 coins. The 9 highest of the 21 plates start dry, and each rise opens the next 2. A dive opens none, and what it washes is on sale again at once for 24, even if the harbor had marked it down.
- A price is a whole number from 0 to 9999, which is more than anyone can earn.
- A turn has any number of actions. A mistyped line does nothing. If one lot on a line is refused, the others still go ahead.
- No printed line is wider than 80 columns.
- Equal fortunes share the win.
- The end of the input is the same as `quit`. The seed is only printed afterward, since it gives away the dives.
- In the turn when a rival buys or builds on a lot, they post it at least a tenth above what they spent on it.
