import ./helpers { at, finish_tide, opening_market, pass, wait_for }

test "fortunes are ranked, and the greatest wins" {
  var market = opening_market()
  _ = market.buy(at("D2"), 50)
  expect verdict(market) == "Moss, Vera and Gull share the win."
  pass(edit market)
  _ = market.buy(at("D2"), 1)
  expect verdict(market) == "You win!"
  expect fortunes(market) == """
          Lots  Coins  Land  Fortune
    You      0     86     0       86
    Vera     0     60     0       60
    Gull     0     60     0       60
    Moss     1     10    15       25
    """
}

test "the verdict reads well whoever wins" {
  wins = [each(true, false), each(true, false), each(true, false), each(true, false)]
  if not wins.has(true) { return }

  // A new lot costs more than it adds to a fortune, so those who buy one lose.
  var market = opening_market(), winners = List<Str>()
  for seat, name in ["B2", "C2", "D2", "E2"] {
    if wins[seat] { winners.push(market.mover().title) } else { _ = market.buy(at(name), 1) }
    if seat < 3 { pass(edit market) }
  }

  expected: Text = match winners {
    ["You"] => "You win!"
    [a] => "{a} wins."
    [a, b] => "{a} and {b} share the win."
    [a, b, c] => "{a}, {b} and {c} share the win."
    else => "You, Moss, Vera and Gull share the win."
  }

  expect verdict(market) == expected
}

test "a rival can win alone" {
  var market = opening_market()
  pass(edit market)
  _ = market.buy(at("D2"), 50)
  pass(edit market)
  _ = market.buy(at("D2"), 1)
  expect verdict(market) == "Moss wins."
}

test "land counts toward the ranking and the win" {
  var market = opening_market()
  for _ in 0..4 { _ = finish_tide(edit market) }
  _ = market.buy(at("D2"), 50)
  expect verdict(market) == "You win!"
  expect fortunes(market) == """
          Lots  Coins  Land  Fortune
    You      1     54    15       69
    Moss     0     60     0       60
    Vera     0     60     0       60
    Gull     0     60     0       60
    """
}

test "the record lists each sale in order" {
  var market = opening_market()
  expect sales(market) == "Nothing has been sold yet."
  _ = market.buy(at("D2"), 50)
  pass(edit market)
  _ = market.buy(at("D2"), 1)
  expect sales(market) == """
    Tide  Lot  Seller  Buyer  Price
       1  D2   harbor  You       24
       1  D2   You     Moss      50
    """
}

test "the list of lots has every dry one, with its risk and worth" {
  expect all_lots(opening_market()).lines().size == 1 + 9

  var market = opening_market()
  for _ in 0..10 { _ = finish_tide(edit market) }
  _ = finish_tide(edit market, :deep_dive)
  pass(edit market)
  for name in ["D2", "F2"] { _ = market.buy(at(name), 15) }
  expect your_lots(market) == """
    Lot  Height  Owner  Has  Rent  Flood  Price  Guard  Worth to you  If you build
    D2        4  You    -       3     0%     15     61            16            33
    F2        3  You    -       4    50%     15     61             9            18
    """
}

test "a long list of lots in reach is split to fit the terminal" {
  var market = opening_market()
  for _ in 0..8 { _ = finish_tide(edit market) }
  for _ in 0..2 {
    for plate in shell.plates {
      _ = market.buy(plate, 0) catch _ { continue }
    }

    _ = finish_tide(edit market)
    wait_for(edit market, :you)
  }

  expect lots_in_reach(market) == """
    Moss can afford A1, A2, B1, B2, B3, C1, C2, C3, C4, D1, D2, D3, E1, E2, E3, E4,
    F1, F2, F3, G1, G2.
    Gull can afford A1, A2, B1, B2, B3, C1, C2, C3, C4, D1, D2, D3, E1, E2, E3, E4,
    F1, F2, F3, G1, G2.
    """
}
