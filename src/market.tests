import ./helpers { at, names, opening_market }

test "the highest plates are on sale at the start" {
  market = opening_market()
  expect names(shell.plates.filter(plate => market.lots[plate] == Lot {})) == "B2 C2 C3 D1 D2 E2"
}

test "a lot changes hands at its posted price, and each sale is recorded" {
  var market = opening_market()
  _ = market.buy(at("D2"), 50)
  market.post(at("D2"), 80)
  market.end_turn()
  _ = market.buy(at("D2"), 7)
  expect market.purses == [136, 0, 80, 80]
  expect market.lots[at("D2")] == Lot { owner: :moss, price: 7 }
  expect market.sales == [
    Sale { tide: 1, plate: at("D2"), seller: none, buyer: :you, price: 24 },
    Sale { tide: 1, plate: at("D2"), seller: :you, buyer: :moss, price: 80 },
  ]
}

test "what can't be bought or priced" {
  var market = opening_market()
  _ = market.buy(at("D2"), 81)
  expect market.buy(at("D2"), 1) fails :already_yours
  expect market.buy(at("A1"), 1) fails :underwater
  expect market.post(at("C2"), 1) fails :not_yours
  market.end_turn()
  expect market.buy(at("D2"), 1) fails :too_costly(81)
  expect market.post(at("D2"), 1) fails :not_yours
}

test "first pick passes around the table" {
  expect List.filled_by(9, turn => mover_at(turn).title).join(" ")
    == "You Moss Vera Gull Moss Vera Gull You Vera"
}

test "adjoining lots add to the rent, and buildings multiply it" {
  var market = opening_market()
  _ = market.buy(at("D2"), 10)
  expect market.income(:you) == 3
  _ = market.buy(at("D1"), 10)
  expect market.income(:you) == (3 + 1) + (4 + 1)
  expect market.build(at("D1"), 15) == :hut
  expect market.income(:you) == 4 + 10
  expect market.fortune(:you) == 12 + 4 * 5 + 10 * 4

  // The hut goes with the lot, and the block is broken.
  market.end_turn()
  _ = market.buy(at("D1"), 90)
  expect (market.income(:you), market.income(:moss)) == (3, 8)
  expect market.build(at("D1"), 90) == :inn
  expect (market.coins(:moss), market.income(:moss)) == (80 - 15 - 30, 12)
}

test "what can't be built" {
  var market = opening_market()
  expect market.build(at("A1"), 1) fails :underwater
  expect market.build(at("D2"), 1) fails :not_yours
  _ = market.buy(at("D2"), 1)
  for _ in 0..2 { _ = market.build(at("D2"), 1) }
  expect market.build(at("D2"), 1) fails :fully_built
  market.end_turn()
  for name in ["B2", "C2", "E2"] { _ = market.buy(at(name), 1) }
  expect market.build(at("B2"), 1) fails :too_costly(20)
}

test "a posted price adds nothing to a fortune" (price: Price) {
  var market = opening_market()
  _ = market.buy(at("D2"), price)
  expect market.fortune(:you) == 80 - 24 + 15
}
