A game is 12 tides. In each, everyone takes a turn, and whoever went first goes
last in the next. Then tax is paid, the turtle moves, and what's left pays rent.

PRICES    Anyone may buy any lot at its posted price, and the owner can't
          refuse. The harbor posts new lots at 24, and takes a quarter off each
          tide.
TAX       A tenth of all your posted prices, rounded up. If you can't pay, you
          go into debt, and can't buy or build until you're out of it.
RENT      Heights 1, 2, 3 and 4 pay 8, 6, 4 and 3, plus 1 for each adjoining
          lot of yours. A hut doubles all that, and an inn triples it.
DIVES     From tide 4, the turtle dives one time in three, but never twice
          running. It signals as the tide begins, so everyone gets a turn
          first. A quick breath washes height 1, with even odds of height 2. A
          deep breath, one dive in four, washes 1 and 2, with even odds of 3. A
          washed lot is still taxed, loses its building and goes back to the
          harbor.
FORTUNE   Your coins, plus 2, 3, 4 or 5 tides of each lot's rent, by its
          height.
WORTH     The tables guess what a lot will bring you by the end, after floods
          and tax. Posting less saves tax, but tempts anyone who has the coins.
REACH     The Next line gives all that comes before your next turn. A rival's
          reach is the most that they could have in hand on those turns, if no
          rival bought, built or changed a price. In this tide, that's their
          coins. In the next, it's their coins, less tax, plus the rent left
          by the shallowest dive that the signal allows. With no turn, they
          have no reach. Type threats to see who can afford which of your lots.
GUARD     A lot's guard price is one more than the greatest reach, or 0 if
          there's none or it's negative. If the lot is sure to be washed, only
          this tide's turns count. A guard price is no promise, since rivals
          can raise coins by their own moves. Unlike a percentage, guard ignores
          worth, so its tax can exceed a lot's rent.
NAMING    For a price, you may type guard, or 0% to 100% for that share of the
          lot's worth to you, rounded down, or its guard price if that's lower.
          Each is worked out once all of the line's deals are done. Nothing
          adjusts a price after its line, nor a lot that the line didn't name.
          A lot named twice keeps the last price that went ahead. With post,
          all stands for each of your lots, as in post all 70% D2 guard.

Moss dreads the water, and lets low ground go cheap. Vera prizes a lot beside
her own, and underprices a stray one. Gull thinks that the sea won't come.
In the last tide, Moss and Vera drop their prices to what keeps off anyone
still to move.
