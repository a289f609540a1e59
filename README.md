# Lots on the Turtle

This is a property game for the terminal, for a player who likes hard bargains. As a giant turtle surfaces, the plates of its shell become lots. You name the price of each lot that you own, pay a tenth of it in tax every tide, and must sell to anyone who meets it. Adjoining lots and buildings raise your rent. Low ground pays best, until the turtle dives. After twelve tides against Moss, Vera and Gull, the greatest fortune wins.

## Running it

Build the game, and start it. A seed gives the same shell and dives each time, so leave it out to meet a new turtle.

    stet build
    tmp/main --seed 1

The game prints its commands and a map of the shell, and asks for your move. Here is a first turn with that seed, in which you type what follows each `>`.

    > buy D2 guard C2 20
    You bought D2 from the harbor for 24, and posted it at 61
    You bought C2 from the harbor for 24, and posted it at 20
    Tide 1: coins 12, rent 8, tax 9. Your move?
    > end
    ** Moss bought C2 from you for 20, and posted it at 31
    Moss bought C3 from the harbor for 24, and posted it at 31
    Vera bought B2 from the harbor for 24, and posted it at 53
    Vera built a hut on B2 for 20, and posted it at 53
    Gull bought C1 from the harbor for 24, and posted it at 29
    Gull bought D1 from the harbor for 24, and posted it at 27
    Tax:  You 7, Moss 7, Vera 6, Gull 6
    The turtle rises, and B1 and D3 come up for sale.
    Rent: You 3, Moss 8, Vera 8, Gull 9

The game then goes on to the next tide. You kept D2, because `guard` priced it just above your rivals' 60 coins, but Moss took C2 as a bargain.

## Playing

| Type | To |
|-|-|
| `buy D2 30` | pay D2's posted price, and post it at 30 |
| `build D2 50` | put up a hut, or make a hut an inn, and post it at 50 |
| `post D2 40`, `post all 40` | change the price of one of your lots, or of them all |
| `undo` | take back your latest line of `buy`, `build` or `post`, and again for the one before |
| `end` | end your turn, after which none of it can be undone |
| `threats` | see who moves before your next turn, and which of your lots they can afford |
| `map`, `lots`, `sales`, `fortunes` | see the shell, what each lot is worth to you, the sales record or who is ahead |
| `rules`, `help`, `quit` | read the full rules, list the commands or leave |

**A guard price is no promise.** If you type `guard` for a price, you get the lowest one that no rival could pay before your next turn, supposing that none of them bought, built or changed a price. But a rival can raise coins by selling to another, or by posting less to save tax.

**A price can cost more than it earns.** `guard` ignores worth, so its tax can exceed a lot's rent. A price from `0%` to `100%` is that share of the lot's "Worth to you", up to its guard price, and a high percentage's tax can also exceed the rent. Nothing adjusts a price after its line, so post your other lots again after you've paid a rival.

**"Worth to you" is an estimate.** For the tides that have no signal yet it uses flat flood odds, so it ignores that the turtle never dives twice running.

**The warning of debt doesn't stop you.** Tax that you can't pay is debt, and a debtor can't buy or build. While you have land, a warning comes above each status line if your coins, less your tax, plus your rent, are below 0. Under a dive signal, it counts just the rent that the deepest dive it allows would leave. It doesn't allow for a rival buying from you, which can cost you more in rent than it pays. If you're in debt with no land, you're told that you're out instead, though every command still works and `end` lets you watch.

**The seed gives away the dives,** so it's only printed afterward. That secret has a limit: a new game has one of a billion seeds, and searching them all narrows down the dives from the first map. The rivals do no such search.

## What's proved

The proofs cover what a move does once it reaches the rules. `stet prove --list-claims` lists them.

- **Buying and building.** A purchase succeeds exactly when the lot is dry, isn't the buyer's, and they have its posted price. They pay just that, its owner gets all of it, and the sale is recorded. A lot has at most one owner, who alone can price it or pay to build on it. A refused action changes nothing.
- **Keeping a lot.** You only lose a lot by being paid your price, by undoing its purchase, or as a tide ends whose signal put it at risk.
- **Tides.** Tax follows the prices posted before the turtle moved, and rent is paid on what's left. Nothing else touches a purse as a tide ends. A dive washes every lot that its signal said it would, and none that it said was safe.
- **Winning.** A fortune is coins plus land, which counts by its rent and never by its price. The greatest wins, and equal ones share the win.
- **The turtle's secret.** The rivals see only the public market, with the same signal that you're given, and everyone has a turn under that signal. The map, the tables, the prices that are worked out for you and the warning of debt use nothing more.
- **Guard prices.** If the rivals stay idle until your next turn, none of them can afford your guard price. One could afford any lower price, unless a dive goes to the deeper of its two depths. Some rival nearly always acts, and then nothing is promised.
- **A line's prices.** Each lot ends a line at the price that its last deal to go ahead asked for. For `guard`, that's its guard price after the whole line, and a percentage is never above that. A line changes no lot that it didn't name.
- **Debt.** Unless a rival buys from you, you only end a tide in debt if a warning was due or you were out, and you owe no more than the warning's figure. You only count as out if you're in debt and can't buy, build or post.
- **Turns and undo.** Only `end` passes your turn, and a mistyped line or a look at the game changes nothing. `undo` puts back the whole game as it was before your latest line that went ahead, and never reaches past `end`.
- **The last tide.** Moss and Vera, who move after you, leave no price higher than it takes to keep off everyone who is still to move.

## What's only tested

These are tested by examples and generated games.

- Your line is read rightly, and its deals are tried from left to right.
- The map, the tables, the news, `threats`, the words about debt and the reply to `undo` say what's true, in no more than 80 columns.
- A percentage comes to the right figure, and `guard`, a percentage and `all` do just what typing those numbers and lots would.
- The order of turns, which plates adjoin and surface, and the harbor's opening price follow the rules.
- Dives have the odds that `rules` gives, and vary with the seed. The shell is no clue to them, short of searching the seeds, and the seed isn't printed early.
- The rivals take the bargains that they can pay for, and behave as `rules` says. Each of them, and a careful player, wins a fair share of games.
- Only Moss and Vera drop their last prices, and no further than they should. That changes no sale, and neither your fortune nor Gull's.
- The program doesn't crash, and a rival's plan is legal. Each rival's move is also checked as the game runs, by the same rules as yours, and the program stops if one is refused.

## Changing it

SPEC.md is the brief, and NOTES.md has the rules that a change must keep. Check a change with `stet prove --thorough`, and then `stet test --thorough --scripts`.

In src/, a typed line goes from session.stet through history.stet, dealing.stet and game.stet to the rules in market.stet. The rivals plan their turns in rivals.stet. The game's words all come from screens.stet and the modules that it names. The claims take the rules from rulebook.stet, and the course of play from fair_play.stet and idle_play.stet. Keep those three apart from the code that they check.
