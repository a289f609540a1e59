import ./helpers { at, finish_tide, opening_market, pass, players_wild_turns, wait_for }
import ./market { Price, Signal, Whim }
import ./session { Session }
import ./session_helpers { after_ends, outcome_of, prices_of, reach_rows, who_can_afford }

// The player's turn in this tide. Nobody has land, and so all have 60 coins.
fn turn_in(tide: Int, signal: Signal = :rise) -> Market {
  var market = opening_market()
  while market.tide() < tide {
    _ = finish_tide(edit market, if market.tide() + 1 == tide { signal } else { :rise })
  }

  wait_for(edit market, :you)
  market
}

test "a rival's reach is their coins, what the tide leaves them, or the larger" {
  // Gull has 36 coins left, and each tide adds 3 of rent, less a tax of 0 or 10.
  (price, reaches) = each((0, "42 45 - 51"), (100, "22 15 - 8"))
  var market = opening_market()
  wait_for(edit market, :gull)
  _ = market.buy(at("D2"), Price(price))

  // In tides 2 to 5, Gull has a turn in the next tide, again, in neither and in both.
  var found = List<Text>()
  for _ in 2..=5 {
    pass(edit market)
    wait_for(edit market, :you)
    found.push(reach(market, :gull).map(coins => "{coins}") else "-")
  }

  expect found.join(" ") == reaches
}

test "a lot that's sure to be washed is only guarded against this tide's turns" {
  (signal, name, price) = each(
    (Signal.rise, "A1", 61),
    (Signal.shallow_dive, "A1", 0),
    (Signal.shallow_dive, "C1", 61),
    (Signal.deep_dive, "C1", 0),
    (Signal.deep_dive, "F2", 61),
  )

  // The player moves last in tide 6, and Moss follows in tide 7.
  expect guard_price(turn_in(6, signal), at(name)) == price
  expect guard_price(turn_in(7, signal), at(name)) == 61
}

test "rivals who are all in debt need no guarding against" {
  var market = opening_market()
  for name in ["B2", "C2", "E2"] {
    pass(edit market)
    _ = market.buy(at(name), 9999)
  }

  wait_for(edit market, :you)
  expect guard_price(market, at("D2")) == 0
}

// The market at each rival's turn before the player's next, if nobody acts, at either depth of
// dive.
fn idle_turns(start: Market) -> List<Market> {
  var turns = List<Market>()
  for goes_deeper in [false, true] {
    var market = copy start
    loop {
      _ = market.end_turn(Whim { goes_deeper, next_signal: :rise })
      if market.is_over() or market.mover() == :you { break }
      turns.push(market)
    }
  }

  turns
}

fn could_be_taken(start: Market, plate: Plate, price: Int) -> Bool {
  var market = copy start
  market.post(plate, Price(price)) catch _ { panic("the lot is the player's") }
  idle_turns(market).any(turn => can_take(turn, plate))
}

// Whether the mover can buy this lot from the player.
fn can_take(turn: Market, plate: Plate) -> Bool {
  var market = copy turn
  sale = market.buy(plate, 0) catch _ { return false }
  sale.seller == :you
}

test "in any position, no idle rival can buy at the guard price, and one could at a coin less" (
  seed: u32,
) {
  for market in players_wild_turns(seed) {
    turns = idle_turns(market)
    for rival in rivals {
      purses = turns.filter(turn => turn.mover() == rival).map(turn => turn.coins(rival))
      expect reach(market, rival) == purses.max()
    }

    for plate in market.holdings(:you) {
      price = guard_price(market, plate)
      expect not could_be_taken(market, plate, price)
      expect price == 0 or could_be_taken(market, plate, price - 1)
    }
  }
}

test "in any position, the lots in a rival's reach are those that they could buy if all were idle" (
  seed: u32,
) {
  for market in players_wild_turns(seed) {
    turns = idle_turns(market)
    for rival in rivals {
      expect lots_in_reach(market, rival) == market.holdings(:you).filter(plate => {
        turns.any(turn => turn.mover() == rival and can_take(turn, plate))
      })
    }
  }
}

test "a reach counts only the turns before the player's next, and follows each deal" {
  var session = Session(1)
  _ = session.respond("buy D2 40")
  expect session.respond("end").contains("\nNext: tide ends, Vera, Gull, you.\n")
  expect prices_of(edit session, "D2") == "40, guard 21"
  expect prices_of(edit session, "C1") == "27, guard -"
  expect session.respond("threats") == """
    Next: tide ends, Vera, Gull, you.
    Rival  Coins  Tax  Rent  Reach
    Moss      15    6     9      -
    Vera      15    6     9     18
    Gull      16    6    10     20
    No lot of yours is in reach.
    """

  _ = session.respond("post D2 19")
  expect who_can_afford(edit session) == "Gull can afford D2."

  // A guard price counts the seller's new coins and lost lot, and no other price follows it.
  expect outcome_of(edit session, "buy C1 guard")
    == "You bought C1 from Vera for 27, and posted it at 43"
  expect reach_rows(edit session) == "Moss 15 6 9 -, Vera 42 3 3 42, Gull 16 6 10 20"
  expect prices_of(edit session, "D2") == "19, guard 43"
  expect who_can_afford(edit session) == "Vera can afford D2.\nGull can afford D2."
}

test "in the last tide, only the coins of Moss and Vera count, and a debtor can afford nothing" {
  var session = after_ends(365, 11)
  _ = session.respond("buy C1 0")
  expect session.respond("threats") == """
    Next: Moss, Vera, game ends.
    Rival  Coins  Tax  Rent  Reach
    Moss      87   37    90     87
    Vera      -1    0     0     -1
    Gull      30   57   141      -
    Moss can afford C1.
    """
  expect prices_of(edit session, "C1") == "0, guard 88"
}

test "a lot that's sure to be washed needs no guarding by the tide's last mover" {
  var session = after_ends(1, 5)
  expect outcome_of(edit session, "buy A1 guard G1 guard").count("You bought") == 2
  expect (prices_of(edit session, "A1"), prices_of(edit session, "G1"))
    == ("0, guard 0", "37, guard 37")
  expect who_can_afford(edit session) == "No lot of yours is in reach."
}

test "under a signal, a reach has the rent that the shallowest dive leaves" {
  var session = after_ends(29, 8)
  _ = session.respond("buy C1 guard F3 guard")
  expect (prices_of(edit session, "C1"), prices_of(edit session, "F3"))
    == ("74, guard 74", "56, guard 56")
  expect reach_rows(edit session) == "Moss 52 26 32 58, Vera 55 23 41 73, Gull 43 25 44 62"
  expect rivals.map(rival => session.market().income(rival)) == [72, 49, 58]
  expect who_can_afford(edit session) == "No lot of yours is in reach."
}

test "a guard price is no promise, since one rival can pay another" {
  var session = after_ends(23, 4)
  expect outcome_of(edit session, "buy C3 guard").ends_with("and posted it at 36")
  expect reach(session.market(), :vera) == 35
  news = session.respond("end")
  expect news.contains("Moss bought B1 from Vera for 13,")
  expect news.contains("** Vera bought C3 from you for 36,")
}
