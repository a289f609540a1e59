import ./helpers { at, names, opening_market }

test "the highest plates are on sale at the start" {
  market = opening_market()
  expect names(shell.plates.filter(plate => market.lots[plate] == Lot {})) == "B2 C2 C3 D1 D2 E2"
}

test "a lot changes hands at its posted price, and each sale is recorded" {
  var market = opening_market()
  _ = market.buy(at("D2"), 50)
  market.post(at("D2"), 80)
  market.end_turn()
  _ = market.buy(at("D2"), 7)
  expect market.purses == [136, 0, 80, 80]
  expect market.lots[at("D2")] == Lot { owner: :moss, price: 7 }
  expect market.sales == [
    Sale { tide: 1, plate: at("D2"), seller: none, buyer: :you, price: 24 },
    Sale { tide: 1, plate: at("D2"), seller: :you, buyer: :moss, price: 80 },
  ]
}

test "what can't be bought or priced" {
  var market = opening_market()
  _ = market.buy(at("D2"), 81)
  expect market.buy(at("D2"), 1) fails :already_yours
  expect market.buy(at("A1"), 1) fails :underwater
  expect market.post(at("C2"), 1) fails :not_yours
  market.end_turn()
  expect market.buy(at("D2"), 1) fails :too_costly(81)
  expect market.post(at("D2"), 1) fails :not_yours
}

test "first pick passes around the table" {
  expect List.filled_by(9, turn => mover_at(turn).title).join(" ")
    == "You Moss Vera Gull Moss Vera Gull You Vera"
}
