import ./helpers { at, finish_tide, opening_market, pass, players_wild_turns, wait_for }
import ./market { Price, Signal, Whim }

// The player's turn in this tide. Nobody has land, and so all have 60 coins.
fn turn_in(tide: Int, signal: Signal = :rise) -> Market {
  var market = opening_market()
  while market.tide() < tide {
    _ = finish_tide(edit market, if market.tide() + 1 == tide { signal } else { :rise })
  }

  wait_for(edit market, :you)
  market
}

test "a rival's reach is their coins, what the tide leaves them, or the larger" {
  // Gull has 36 coins left, and each tide adds 3 of rent, less a tax of 0 or 10.
  (price, reaches) = each((0, "42 45 - 51"), (100, "22 15 - 8"))
  var market = opening_market()
  wait_for(edit market, :gull)
  _ = market.buy(at("D2"), Price(price))

  // In tides 2 to 5, Gull has a turn in the next tide, again, in neither and in both.
  var found = List<Text>()
  for _ in 2..=5 {
    pass(edit market)
    wait_for(edit market, :you)
    found.push(reach(market, :gull).map(coins => "{coins}") else "-")
  }

  expect found.join(" ") == reaches
}

test "a lot that's sure to be washed is only guarded against this tide's turns" {
  (signal, name, price) = each(
    (Signal.rise, "A1", 61),
    (Signal.shallow_dive, "A1", 0),
    (Signal.shallow_dive, "C1", 61),
    (Signal.deep_dive, "C1", 0),
    (Signal.deep_dive, "F2", 61),
  )

  // The player moves last in tide 6, and Moss follows in tide 7.
  expect guard_price(turn_in(6, signal), at(name)) == price
  expect guard_price(turn_in(7, signal), at(name)) == 61
}

test "rivals who are all in debt need no guarding against" {
  var market = opening_market()
  for name in ["B2", "C2", "E2"] {
    pass(edit market)
    _ = market.buy(at(name), 9999)
  }

  wait_for(edit market, :you)
  expect guard_price(market, at("D2")) == 0
}

// The market at each rival's turn before the player's next, if nobody acts, at either depth of
// dive.
fn idle_turns(start: Market) -> List<Market> {
  var turns = List<Market>()
  for goes_deeper in [false, true] {
    var market = copy start
    loop {
      _ = market.end_turn(Whim { goes_deeper, next_signal: :rise })
      if market.is_over() or market.mover() == :you { break }
      turns.push(market)
    }
  }

  turns
}

fn could_be_taken(start: Market, plate: Plate, price: Int) -> Bool {
  var market = copy start
  market.post(plate, Price(price)) catch _ { panic("the lot is the player's") }
  idle_turns(market).any(turn => can_take(turn, plate))
}

// Whether the mover can buy this lot from the player.
fn can_take(turn: Market, plate: Plate) -> Bool {
  var market = copy turn
  sale = market.buy(plate, 0) catch _ { return false }
  sale.seller == :you
}

test "in any position, no idle rival can buy at the guard price, and one could at a coin less" (
  seed: u32,
) {
  for market in players_wild_turns(seed) {
    turns = idle_turns(market)
    for rival in rivals {
      purses = turns.filter(turn => turn.mover() == rival).map(turn => turn.coins(rival))
      expect reach(market, rival) == purses.max()
    }

    for plate in market.holdings(:you) {
      price = guard_price(market, plate)
      expect not could_be_taken(market, plate, price)
      expect price == 0 or could_be_taken(market, plate, price - 1)
    }
  }
}

test "in any position, the lots in a rival's reach are those that they could buy if all were idle" (
  seed: u32,
) {
  for market in players_wild_turns(seed) {
    turns = idle_turns(market)
    for rival in rivals {
      expect lots_in_reach(market, rival) == market.holdings(:you).filter(plate => {
        turns.any(turn => turn.mover() == rival and can_take(turn, plate))
      })
    }
  }
}
