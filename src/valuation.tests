import ./helpers { at, finish_tide, opening_market, risen_market }
import ./turtle { sample_dives }

fn bare_worth(market: Market, name: Str, outlook: Outlook = Outlook {}) -> Int {
  outlook.worth(market, :you, at(name), :bare)
}

test "in the last tide a safe lot is worth one rent and its appraisal, less tax" {
  var market = opening_market()
  for _ in 1..tide_count { _ = finish_tide(edit market) }
  expect Outlook {}.worth(market, :you, at("D2"), :inn) == 49  // (9 + 45) / 1.1
}

test "a lot is worth more beside your own, and more still to a lover of blocks" {
  var market = opening_market()
  _ = market.buy(at("D2"), 30)
  expect bare_worth(market, "B2") < bare_worth(market, "C2")
  expect bare_worth(market, "C2") < bare_worth(market, "C2", Outlook { love_of_blocks: 1.5 })
  expect bare_worth(market, "B2") == bare_worth(market, "B2", Outlook { love_of_blocks: 1.5 })
}

test "a signal dooms some lots, halves others and spares the rest" {
  calm = risen_market(:rise)
  warned = risen_market(:shallow_dive)
  expect bare_worth(warned, "A1", Outlook { fear: each(0.5, 1.0, 2.0) }) == 0
  expect (2 * bare_worth(warned, "C1") - bare_worth(calm, "C1")).abs() <= 1
  expect bare_worth(warned, "F2") == bare_worth(calm, "F2")
}

test "fear lowers the worth of low ground only" {
  market = risen_market(:rise)
  expect bare_worth(market, "A1", Outlook { fear: 2.0 }) < bare_worth(market, "A1")
  expect bare_worth(market, "D2", Outlook { fear: 2.0 }) == bare_worth(market, "D2")
}

test "a doomed lot is worth nothing, even beside a safe one" {
  var market = risen_market(:deep_dive)
  _ = market.buy(at("B2"), 30)
  expect Outlook {}.worth(market, market.mover(), at("A1"), :bare) == 0
}

test "the usual flood odds are within two points of what turtles really do" {
  turtle_count = 3000
  levels = sample_dives(turtle_count).map(dive => flood_level(dive.signal, dive.goes_deeper))
  risky_tides = turtle_count * (tide_count - first_dive_tide + 1)
  for height in 1..=4 {
    percent = 100.0 * F64(levels.count(level => height <= level)) / F64(risky_tides)
    expect (percent - F64(usual_flood_percent(height))).abs() < 2.0
  }
}
