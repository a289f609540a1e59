import ./helpers { at, opening_market, pass }

test "fortunes are ranked, and the greatest wins" {
  var market = opening_market()
  _ = market.buy(at("D2"), 50)
  expect verdict(market) == "Moss and Vera and Gull share the win."
  pass(edit market)
  _ = market.buy(at("D2"), 1)
  expect verdict(market) == "You win!"
  expect fortunes(market) == """
          Lots  Coins  Land  Fortune
    You      0     86     0       86
    Vera     0     60     0       60
    Gull     0     60     0       60
    Moss     1     10    15       25
    """
}
