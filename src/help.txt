buy D2 30     Pay D2's posted price, and post it at 30
build D2 50   Put a hut on D2 (20) or make its hut an inn (30), and post it at 50
post D2 40    Change your price. These three take several lots: post D2 40 C3 25
end           End your turn
map           Show the shell
fortunes      Show who is ahead
quit          Leave the game
