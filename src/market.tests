import ./helpers { at, finish_tide, names, opening_market, pass, risen_market, wait_for }

fn wealthy(market: Market) -> Market { Market { ..market, purses: [80; 4] } }

test "the highest plates are on sale at the start" {
  market = opening_market()
  expect names(shell.plates.filter(plate => market.lots[plate] == Lot {}))
    == "B2 C2 C3 D1 D2 D3 E2 E3 F2"
}

test "a lot changes hands at its posted price, and each sale is recorded" {
  var market = opening_market()
  _ = market.buy(at("D2"), 50)
  market.post(at("D2"), 60)
  pass(edit market)
  _ = market.buy(at("D2"), 7)
  expect market.purses == [96, 0, 60, 60]
  expect market.lots[at("D2")] == Lot { owner: :moss, price: 7 }
  expect market.sales == [
    Sale { tide: 1, plate: at("D2"), seller: none, buyer: :you, price: 24 },
    Sale { tide: 1, plate: at("D2"), seller: :you, buyer: :moss, price: 60 },
  ]
}

test "what can't be bought or priced" {
  var market = opening_market()
  _ = market.buy(at("D2"), 61)
  expect market.buy(at("D2"), 1) fails :already_yours
  expect market.buy(at("A1"), 1) fails :underwater
  expect market.post(at("C2"), 1) fails :not_yours
  pass(edit market)
  expect market.buy(at("D2"), 1) fails :too_costly(61)
  expect market.post(at("D2"), 1) fails :not_yours
}

test "first pick passes around the table" {
  expect List.filled_by(9, turn => mover_at(turn).title).join(" ")
    == "You Moss Vera Gull Moss Vera Gull You Vera"
}

test "a game is twelve tides, and whoever goes first in one goes last in the next" {
  var market = opening_market(), order: List<Player> = [:you, :moss, :vera, :gull]
  for tide in 1..=12 {
    for player in order {
      expect (market.tide(), market.mover(), market.is_over()) == (tide, player, false)
      pass(edit market)
    }

    order = order[1..] + order[..1]
  }

  expect market.is_over()
}

test "adjoining lots add to the rent, and buildings multiply it" {
  var market = wealthy(opening_market())
  _ = market.buy(at("D2"), 10)
  expect market.income(:you) == 3
  _ = market.buy(at("D1"), 10)
  expect market.income(:you) == (3 + 1) + (4 + 1)
  expect market.build(at("D1"), 15) == :hut
  expect market.income(:you) == 4 + 10
  expect market.fortune(:you) == 12 + 4 * 5 + 10 * 4

  // The hut goes with the lot, and the block is broken.
  pass(edit market)
  _ = market.buy(at("D1"), 90)
  expect (market.income(:you), market.income(:moss)) == (3, 8)
  expect market.build(at("D1"), 90) == :inn
  expect (market.coins(:moss), market.income(:moss)) == (80 - 15 - 30, 12)
}

test "what can't be built" {
  var market = wealthy(opening_market())
  expect market.build(at("A1"), 1) fails :underwater
  expect market.build(at("D2"), 1) fails :not_yours
  _ = market.buy(at("D2"), 1)
  for _ in 0..2 { _ = market.build(at("D2"), 1) }
  expect market.build(at("D2"), 1) fails :fully_built
  pass(edit market)
  for name in ["B2", "C2", "E2"] { _ = market.buy(at(name), 1) }
  expect market.build(at("B2"), 1) fails :too_costly(20)
}

test "a building can take the last coin, and no more" {
  var market = opening_market()
  _ = market.buy(at("D2"), 1)
  build = Action { verb: :build, plate: at("D2"), price: 1 }
  for cost in [20, 30] {
    market.purses[0] = cost - 1
    expect market.act(build) fails :too_costly(cost)
    market.purses[0] = cost
    market.act(build)
    expect market.coins(:you) == 0
  }
}

test "a posted price adds nothing to a fortune" (price: Price) {
  var market = opening_market()
  _ = market.buy(at("D2"), price)
  expect market.fortune(:you) == 60 - 24 + 15
}

test "a rise opens the next highest plates, and tax is rounded up once" {
  var market = opening_market()
  _ = market.buy(at("D2"), 21)
  _ = market.buy(at("B2"), 21)
  reckoning = finish_tide(edit market)
  expect names(reckoning.surfaced) == "B1 B3"
  expect (reckoning.taxes, reckoning.rents) == ([5, 0, 0, 0], [6, 0, 0, 0])
  expect market.coins(:you) == 60 - 48 - 5 + 6
}

test "a dive opens no plates" {
  var market = opening_market()
  _ = finish_tide(edit market, each(Signal.shallow_dive, Signal.deep_dive))
  expect finish_tide(edit market, goes_deeper: each(false, true)).surfaced == []
  expect market.lots.count(lot => lot is not none) == 9 + 2
}

test "a washed lot is still taxed, and pays no rent" {
  (signal, goes_deeper, lost, rent_paid) = each(
    (Signal.shallow_dive, false, "A1", 6 + 4),
    (Signal.shallow_dive, true, "A1 C1", 4),
    (Signal.deep_dive, false, "A1 C1", 4),
    (Signal.deep_dive, true, "A1 C1 F2", 0),
    (Signal.rise, true, "", 8 + 6 + 4),
  )
  var market = wealthy(risen_market(signal))
  owner = market.mover()
  for name in ["A1", "C1", "F2"] { _ = market.buy(at(name), 30) }
  coins_before = market.coins(owner)
  reckoning = finish_tide(edit market, goes_deeper: goes_deeper)
  expect names(reckoning.washed.map(((plate, _)) => plate)) == lost
  expect reckoning.washed.all(((plate, _)) => market.lots[plate] == Lot {})
  expect market.coins(owner) == coins_before - 9 + rent_paid
}

test "a tax that can't be paid is a debt, and a debtor can't buy" {
  var market = opening_market()
  _ = market.buy(at("D2"), max_price)
  _ = finish_tide(edit market)
  expect market.coins(:you) == 36 - 1000 + 3
  wait_for(edit market, :you)
  expect market.buy(at("C2"), 1) fails :too_costly(18)
}

test "the harbor marks down what it hasn't sold" {
  var market = opening_market()
  _ = market.buy(at("D2"), 24)
  for _ in 0..2 { _ = finish_tide(edit market) }
  expect ["D2", "C2", "B1", "C1"].filter_map(name => market.lots[at(name)]?.price)
    == [24, 13, 18, 24]
}
