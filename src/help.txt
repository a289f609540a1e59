buy D2 30     Pay D2's posted price, and post it at 30
build D2 50   Build a hut (20), or make a hut an inn (30), and post it at 50
post D2 40    Change your price. These three take several lots: post D2 40 C3 25
undo          Take back your latest line of buy, build or post in this turn
end           End your turn
map           Show the shell
lots          List the lots, with a guess at what each is worth to you
threats       Show who moves before your next turn, and what they can afford
sales         Show the record of sales
fortunes      Show who is ahead
rules         Explain rent, dives and your rivals
quit          Leave the game

A price may also be guard, which is just above what any rival can have in hand
before your next turn (see the Next line), or 0% to 100% of a lot's worth to
you, up to its guard price. With post, all is each of your lots:
post all 70% D2 guard
A guard price is no promise, since rivals can raise coins by their own moves.
Unlike a percentage, guard ignores worth, so its tax can exceed a lot's rent.
