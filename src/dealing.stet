// Carries out a line of the player's orders: first all of its deals, and then their prices.
import ./commands { Order }
import ./game { Game }
import ./market { Action, Market, Price, Refusal, Verb }
import ./pricing { Asking, stands_as_asked }
import ./rulebook {
  guard_due, is_allowed, is_outcome, is_same_turn, rivals_coins_ignore_players_lots,
}
import ./shell { Plate }
import ./turns { Move }

// What came of an order for one lot, or of an `all` that stood for none. `coins` is what the player
// had when they were refused.
pub type Attempt =
  | made(move: Move, asking: Asking)
  | refused(refusal: Refusal, plate: Plate, coins: Int)
  | no_land

// The action, if it went ahead.
pub fn Attempt.action(self) -> Action? {
  if self is :made(move, _) { move.action } else { none }
}

// Returns what came of each lot, in the order that they were typed.
pub fn carry_out(edit game: Game, orders: [Order]) -> List<Attempt> {
  claim is_priced_as_ordered(old game.market, orders, game.market)

  // A lot that's named twice keeps the last price that went ahead.
  claim any make_deals(_, _) returned attempts { last_prices_stand(game.market, attempts) }

  claim if Game.act returned _ {
    has_deal(result)
  } else {
    identical(game, old game) and not has_deal(result)
  }

  claim is_same_turn(old game.market, game.market)

  // Prices come last, since each deal can change a rival's reach and the worth of the lots near it.
  var attempts = make_deals(edit game, orders)
  post_prices(edit game, edit attempts)
  attempts
}

fn make_deals(edit game: Game, orders: [Order]) -> List<Attempt> {
  claim are_deals_for(orders, result, old game.market, game.market)
  claim if Game.act returned _ {
    has_deal(result)
  } else {
    identical(game, old game) and not has_deal(result)
  }

  claim is_same_turn(old game.market, game.market)

  var attempts = List<Attempt>()
  for order in orders {
    plates: List<Plate> = match order.target {
      :lot(plate) => [plate]
      :all_yours => game.market.holdings(:you)
    }

    if plates.is_empty() { attempts.push(:no_land) }
    for plate in plates {
      attempts.push(make_deal(edit game, order.verb, plate, order.asking))
    }
  }

  attempts
}

// This leaves the lot at 0, which is safe because no rival moves before it's priced.
fn make_deal(edit game: Game, verb: Verb, plate: Plate, asking: Asking) -> Attempt {
  // It's refused exactly when it would be with any number.
  claim every price: Price {
    (result is :made(_, _)) == is_allowed(old game.market, Action { verb, plate, price })
  }

  claim if Game.act returned _ {
    result is :made(move, asked)
      and move.action == Action { verb, plate, price: 0 }
      and asked == asking
      and is_outcome(old game.market, move.action, game.market)
  } else {
    result is :refused(_, _, _) and identical(game, old game)
  }

  claim is_same_turn(old game.market, game.market)

  move = game.act(Action { verb, plate, price: 0 }) catch refusal {
    return :refused(refusal, plate, game.market.coins(:you))
  }

  :made(move, asking)
}

// Replaces each deal's 0 with the price that it asked for, on the lot and in its move.
fn post_prices(edit game: Game, edit attempts: List<Attempt>) {
  claim last_prices_stand(game.market, old attempts)
  claim leaves_other_lots(old attempts, old game.market, game.market)
  claim is_same_turn(old game.market, game.market)
  claim has_deal(attempts) == has_deal(old attempts)
  claim if has_deal(old attempts) {
    Game.act returned _
  } else {
    identical(game, old game) and Game.act never called
  }

  for edit attempt in attempts {
    if edit attempt is :made(move, asking) {
      move.action.price = post_price(edit game, move.action.plate, asking)
    }
  }
}

fn post_price(edit game: Game, plate: Plate, asking: Asking) -> Price {
  claim is_outcome(old game.market, Action { verb: :post, plate, price: result }, game.market)
  claim stands_as_asked(game.market, plate, asking)

  // So this can't spoil a price that was posted before it.
  claim every other: Plate {
    guard_due(game.market, other) == guard_due(old game.market, other)
  }

  price = pricing.price_for(game.market, plate, asking)
  _ = game.act(Action { verb: :post, plate, price }) catch _ {
    panic("a deal leaves its lot with the player")
  }

  proof rivals_coins_ignore_players_lots(
    old game.market,
    game.market,
    game.market.least_flood_level(),
  )
  price
}

// Whether each lot is as it was, or at a price that was ordered for it, going by the market that
// the whole line leaves.
pub spec fn is_priced_as_ordered(before: Market, orders: [Order], after: Market) -> Bool {
  every plate: Plate {
    after.lots[plate] == before.lots[plate] or any order in orders {
      order.names(plate) and stands_as_asked(after, plate, order.asking)
    }
  }
}

// Whether each lot that had a deal is at the price that its last one asked for.
spec fn last_prices_stand(market: Market, attempts: [Attempt]) -> Bool {
  every plate: Plate {
    if attempts.last_where(attempt => attempt.is_deal_on(plate)) is some(:made(_, asking)) {
      stands_as_asked(market, plate, asking)
    }
  }
}

// Whether each deal is one that was ordered, and no other lot has changed.
spec fn are_deals_for(orders: [Order], attempts: [Attempt], before: Market, after: Market) -> Bool {
  are_ordered = every attempt in attempts {
    if attempt is :made(move, asking) {
      any order in orders {
        order.verb == move.action.verb and order.names(move.action.plate) and order.asking == asking
      }
    }
  }

  are_ordered and leaves_other_lots(attempts, before, after)
}

spec fn leaves_other_lots(attempts: [Attempt], before: Market, after: Market) -> Bool {
  every plate: Plate {
    after.lots[plate] == before.lots[plate] or any attempt in attempts { attempt.is_deal_on(plate) }
  }
}

pub spec fn has_deal(attempts: [Attempt]) -> Bool {
  any attempt in attempts { attempt is :made(_, _) }
}

spec fn Attempt.is_deal_on(self, plate: Plate) -> Bool {
  self is :made(move, _) and move.action.plate == plate
}
