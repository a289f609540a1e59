# Notes

## Open questions about the spec
- **Does a dive take the deed, or only the building?** "Wash clean" is read as both. The lot goes back on sale, and its owner gets nothing.
- **What if an owner can't pay the tax?** They go into debt, so that the tax always follows the posted price. Nothing is foreclosed.
- **What is land worth in a final fortune?** A multiple of its rent. Its posted price doesn't count, or anyone could win by naming a huge one in the last tide.

## Rules that must always hold
1. On my turn I can buy any lot that isn't mine, if I have the coins. I pay exactly its posted price, and its owner gets all of that.
2. A lot has at most one owner, and nobody else can price it or build on it.
3. I'm taxed on the prices that I had posted before the turtle moved, whatever the move does to my lots.
4. No rival knows of a dive before it's signaled to everyone, and everyone gets a turn between the signal and the dive.
5. I only lose a lot by being paid my price, or to a signaled dive that reaches it.
6. The sales record has every sale, at the price that was paid.
