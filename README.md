# Lots on the Turtle

A property game for the terminal. As a giant turtle surfaces, the plates of its shell become lots. You name the price of each lot that you own, pay a tenth of it in tax every tide, and must sell to anyone who meets it. Adjoining lots and buildings raise your rent. Low ground pays best, until the turtle dives. After twelve tides against three speculators, the greatest fortune wins.

## Playing

    stet build
    tmp/main              # a new turtle
    tmp/main --seed 1     # the same shell and dives each time

| Type | To |
|-|-|
| `buy D2 30` | pay D2's posted price, and post it at 30 |
| `build D2 50` | put up a hut, or make a hut an inn, and post it at 50 |
| `post D2 40` | change your price |
| `buy D2 guard`, `build D2 70%`, `post all 70% D2 guard` | have the price worked out for you, as below |
| `threats` | see who moves before your next turn, and which of your lots they can afford |
| `undo` | take back your latest line of `buy`, `build` or `post` in this turn |
| `end` | end your turn |
| `map`, `lots`, `sales`, `fortunes` | see the shell, what each lot is worth to you, the sales record or who is ahead |
| `rules`, `help`, `quit` | read the rules, list the commands or leave |

Watch your rivals' coins. A low price is safe for as long as nobody can pay it. Moss and Vera know that too: they move after you in the last tide, and drop their prices to what keeps off anyone still to move.

"Worth to you" is an estimate. For the tides that have no signal yet it uses flat flood odds, so it ignores that the turtle never dives twice running.

After the last tide you get the whole sales record, the map and the final fortunes.

The seed gives away the dives, so it's only printed afterward. That secret has a limit: a new game has one of a billion seeds, and searching them all narrows down the dives from the first map. The rivals do no such search.

### Taking back a slip

`undo` takes back your latest line that went ahead, all of it at once, and costs nothing. Type it again for the line before. The game goes on as if you had never typed them, so you can try a deal just to see your guard prices. A purchase that's taken back was never a sale, and leaves the record.

A line went ahead if any part of it did, even a `post` of the same price. A look at the game is passed over, and so is a line that's blank, mistyped or wholly refused.

**`end` is final.** It shows you what the rivals and the turtle do, so `undo` only goes back to the start of your turn.

### Debt

Tax that you can't pay is debt, and a debtor can't buy or build. While you have land, the game takes your coins, less your tax, plus your rent. Under a dive signal, it counts just the rent that the deepest dive it allows would leave. If the sum is below 0, each status line has a warning above it:

    Warning: as things stand, you could end this tide 961 in debt.

Nothing is refused and `end` asks no question, so post less or `undo` first. The sum doesn't allow for a rival buying from you, which can cost you more in rent than it pays.

With no land and coins below 0, you can never buy or earn again, so a line says that you're out in the warning's place. Every command still works, and `end` lets you watch the rest.

### Pricing against your rivals

Each turn's screen says all that comes before your next turn, as in `Next: Moss, tide ends, Gull, you.`

A rival's **reach** is the most that they could have in hand on any of those turns, if no rival bought, built or changed a price meanwhile. On a turn in this tide, that's their coins. On a turn in the next, it's their coins, less today's tax, plus their rent. Under a dive signal, that's the rent left by the shallowest dive that the signal allows. With both turns it's the larger, and with neither they have no reach. `threats` shows these sums, and the lots of yours that each rival can afford.

A lot's **guard price**, in the tables' `Guard` column, is one more than the greatest reach, or 0 if there's none or it's negative. For a lot that's sure to be washed, only this tide's turns count. **A guard price is no promise,** since rivals can raise coins by their own moves: one may buy from another, or post less and save tax.

Wherever `buy`, `build` or `post` takes a price, you may also type:
- `guard`, for the lot's guard price. **Unlike a percentage, `guard` ignores worth,** so its tax can exceed a lot's rent.
- `0%` to `100%`, for that share of its "Worth to you", rounded down, or its guard price if that's lower. A high percentage's tax can also exceed a lot's rent.

A line's deals go from left to right, and each `guard` and percentage is worked out once they're all done. The reply gives each figure, and a number stays as you typed it. A lot that's named twice keeps the last price that went ahead. Nothing adjusts a price after its line, nor a lot that the line didn't name, so post your other lots again after you've paid a rival. In `post` alone, `all` stands for each of your lots, and mixes with named ones.

## What's proved

`stet prove --list-claims` lists the claims. They take the rules from src/rulebook.stet, which is written apart from the code, and the course of play from src/fair_play.stet and src/idle_play.stet.

The proofs cover what an action does once it reaches the rules, and the prices that a line leaves. That your line is read rightly, and that each of its deals is tried in turn, is only tested, and so is all that's printed. Nor is it proved that the program never crashes.

**Actions,** yours and your rivals' alike
- A purchase succeeds exactly when the lot is dry, isn't the buyer's, and they have its posted price. They pay just that, its owner gets all of it, and the sale is recorded. Nothing else but `undo` changes the record.
- A build succeeds exactly when the lot is the builder's, has no inn, and they have the 20 or 30 that it costs. An owner can always post a price, and nobody else can.
- A refused action changes nothing. A lot has at most one owner.

**Tides**
- The tax that's charged is a tenth, rounded up, of the prices posted before the turtle moved. Rent is paid on what's left, by height, adjoining lots and buildings. Nothing else touches a purse as a tide ends.
- A fortune is coins plus 2 to 5 tides of each lot's rent, by its height. The greatest wins, and equal ones share the win.
- A dive washes every lot that its signal said it would, and none that it said was safe. The end of a tide gives nobody a lot.
- A lot that the sea doesn't reach stays as it was, except that the harbor takes a quarter off its own.
- You only lose a lot by being paid your price, or as a tide ends whose signal put it at risk, unless you take back buying it.

**Debt**
- If no rival buys from you before the tide ends, you only end it in debt if a warning was due or you were out, whatever else the rivals do and however deep the dive. The warning's figure is then the most that you can owe, and is exact unless a dive stops at the shallower of its two depths.
- You only count as out if you're in debt, and can't buy, build or post.
- The status that ends a reply, with any word of debt, is made from the market as it then is, and from nothing else. Its words are only tested.

**The last tide**
- Moss and Vera each end their turn with no price higher than it takes to keep off everyone who is still to move. That covers the lots that they've just bought or built on, so all of Vera's are at 0.

**Guard prices**
- If no rival buys, builds or changes a price before your next turn, none of them can afford a lot of yours at its guard price until then, however deep the dive. Some rival nearly always does one of those, and then nothing is promised.
- With the rivals idle like that, one of them could afford any lower price, unless a dive goes to the deeper of its two depths.
- Once a line is done, each lot has the price that its last deal to go ahead asked for. For `guard`, that's the guard price that the lot has after the whole line, and a percentage is never above that. Either is refused exactly when a number would be. That the deals keep the order that you typed, and so which is last, is only tested.
- A line changes no lot that it didn't name.

**Undo**
- A line of actions becomes the next to be undone exactly when some part of it went ahead. Otherwise it changes nothing.
- `undo` puts back the whole game as it was before the latest such line, and leaves the earlier ones to be undone. If there's none, it changes nothing.
- After `end` there's nothing to undo. No `undo` changes the turn or the signal, or cancels a rival's purchase.

**The turtle's secret**
- The rivals see only the market: the shell, lots, purses, sales, turn and signal. It's set up from the shell alone. That the shell is no clue to the dives, short of searching the seeds, is only tested.
- In two games that differ only in their turtles, the rivals make the same moves until the tide ends. If both turtles then make the same secret choice of depth and give the same signal, the games stay the same up to your next turn.
- You're given the same signal that the rivals act on. It stands for a whole tide, in which everyone has a turn.
- A look at the game, including `threats` and `lots`, is made from the market alone. So are guard prices and percentages.
- You only act on your own turn, and only `end` passes it on. A mistyped line changes nothing, and nor does a blank one or a look at the game.

## What's only tested

- Parsing a line, and passing each of its deals to the rules in order.
- All that's printed, including the words of a signal. In whole games, the announcement, the status line, the map and the table of lots are checked against the dive that follows, the tables against the market, and the last sales record against the sales that were announced. No line is wider than 80 columns.
- The warning of debt and the line that says you're out. In wild positions and whole games, their words, figure and place are checked against a tide that really ends.
- The reply to `undo`, and which actions it names. In generated games, it's checked against the reply to the line that it takes back, and the game against one that's played again up to that line.
- The `Next:` line, and the reaches and lots that `threats` lists. In wild positions, the reaches and lots are compared with what idle rivals really have and can buy.
- The exact figure for a percentage, and that `guard`, a percentage and `all` give the same replies and the same game as typing those lots and numbers.
- Which plates adjoin, the order of turns, which plates surface and the harbor's opening price.
- How often the turtle dives and how deep, and that each tide gets the move that was drawn for it. Also that no plate's height is a clue to when dives come, that neither a height, the signal nor the last dive says whether one will go deeper, and that the seed isn't printed early.
- That each seed draws its own turtle: 6,000 seeds give more than 1,000 different lists of dives.
- The rivals' judgment: that they take any lot that they can pay for and value at more than a fifth over its price, that `rules` describes each of them truly, and that each of them and a careful player all win a fair share of games.
- That Moss's last prices drop no further than they should, that no other turn's do, and that the drops change no sale, and neither your fortune nor Gull's.

In generated games, an onlooker also keeps separate books, works out each tax and rent, and checks every purse, owner and sale.

## What's checked as it runs

A rival's plan isn't proved to be legal, though it's tested in wild positions. Each move goes through the same rules as yours, and the program stops if one is refused.
