buy D2 30     Pay D2's posted price, and post it at 30
build D2 50   Build a hut (20), or make a hut an inn (30), and post it at 50
post D2 40    Change your price. These three take several lots: post D2 40 C3 25
end           End your turn
map           Show the shell
lots          List the lots, with a guess at what each is worth to you
threats       Show who moves before your next turn, and what they can afford
sales         Show the record of sales
fortunes      Show who is ahead
rules         Explain rent, dives and your rivals
quit          Leave the game
