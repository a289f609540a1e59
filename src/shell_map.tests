import ./helpers { at, finish_tide, opening_market, pass }

const expected: [u8] = embed "../test/map.txt"

test "the map shows owners, buildings, prices, water and risk" {
  var market = opening_market()
  _ = market.buy(at("D2"), 45)
  _ = market.build(at("D2"), 45)
  for _ in 0..3 { _ = finish_tide(edit market) }
  _ = finish_tide(edit market, :shallow_dive)
  pass(edit market)
  _ = market.buy(at("B1"), 0)
  _ = market.build(at("B1"), 9999)
  expect draw(market) + "\n" == expected.utf8_lossy()
}
