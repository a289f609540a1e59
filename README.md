# Lots on the Turtle

A property game for the terminal. As a giant turtle surfaces, the plates of its shell become lots. You name the price of each lot that you own, pay a tenth of it in tax every tide, and must sell to anyone who meets it. Adjoining lots and buildings raise your rent. Low ground pays best, until the turtle dives. After twelve tides against three speculators, the greatest fortune wins.

## Playing

    stet build
    tmp/main              # a new turtle
    tmp/main --seed 1     # the same shell and dives each time

| Type | To |
|-|-|
| `buy D2 30` | pay D2's posted price, and post it at 30 |
| `build D2 50` | put up a hut, or make a hut an inn, and post it at 50 |
| `post D2 40` | change your price |
| `end` | end your turn |
| `map`, `lots`, `sales`, `fortunes` | see the shell, what each lot is worth to you, the sales record or who is ahead |
| `rules`, `help`, `quit` | read the rules, list the commands or leave |

Watch your rivals' coins. A low price is safe for as long as nobody can pay it.

## What's proved

The claims are in src/market.stet and src/game.stet.

- A purchase succeeds exactly when the lot is dry, isn't the buyer's, and they have its posted price. They pay just that, its owner gets all of it, and the sale is recorded. Nothing else changes the record.
- Only a lot's owner can price it or build on it, and a refused action changes nothing. A lot has at most one owner by its type.
- The tax that's charged is a tenth, rounded up, of the prices posted before the turtle moved.
- The end of a tide gives nobody a lot, and takes none that the signal said was safe. A signal stands for a whole tide, in which everyone has a turn.
- A rival plays the same way in the same public market, whatever the turtle has in store.

## What's only tested

- Passing typed commands and rivals' plans to those rules. In generated games, an onlooker keeps separate books and checks every purse, owner and sale.
- Which plates adjoin, rent, fortunes, how often the turtle dives, and all that's printed.
- The rivals' judgment, and that each of them and a careful player all win a fair share of games. That a rival's move is legal is checked as it's made.
