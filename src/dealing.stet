// Carries out a line of the player's orders: first all of its deals, and then their prices.
import ./commands { Order }
import ./game { Game }
import ./market { Action, Lot, Market, Price, Verb }
import ./narration { narrate }
import ./pricing { Asking, stands_as_asked }
import ./rulebook { guard_due, is_allowed, is_outcome, own_price_is_ignored, rivals_purchases }
import ./shell { Plate }
import ./turns { Move }

// An order that went ahead for one lot, and has yet to be priced. `lot` is as it was before.
data Deal { verb: Verb, plate: Plate, asking: Asking, lot: Lot }

type Outcome = made(Deal) | refused(explanation: Text)

spec fn Outcome.is_deal_on(self, plate: Plate) -> Bool {
  self is :made(deal) and deal.plate == plate
}

// Whether neither the turtle nor a rival has had a part in what came between the two.
spec fn is_same_turn(before: Market, after: Market) -> Bool {
  after.turn == before.turn
    and after.signal == before.signal
    and rivals_purchases(after) == rivals_purchases(before)
}

// Whether each lot is as it was, or at a price that was ordered for it, going by the market that
// the whole line leaves.
pub spec fn is_priced_as_ordered(before: Market, orders: [Order], after: Market) -> Bool {
  every plate: Plate {
    after.lots[plate] == before.lots[plate] or any order in orders {
      order.names(plate) and stands_as_asked(after, plate, order.asking)
    }
  }
}

// Returns a line of reply for each lot, and adds the actions that go ahead to `done`.
pub fn carry_out(edit game: Game, orders: [Order], edit done: List<Action>) -> Text {
  claim is_priced_as_ordered(old game.market, orders, game.market)

  // A lot that's named twice keeps the last price that went ahead.
  claim any make_deals(_, _) returned outcomes { last_prices_stand(game.market, outcomes) }

  claim if Game.act returned _ {
    not done.is_empty()
  } else {
    identical(game, old game) and done == old done
  }

  claim is_same_turn(old game.market, game.market)

  // Prices come last, since each deal can change a rival's reach and the worth of the lots near it.
  outcomes = make_deals(edit game, orders)
  post_prices(edit game, outcomes, edit done)
}

// Whether each lot that had a deal is at the price that its last one asked for.
spec fn last_prices_stand(market: Market, outcomes: [Outcome]) -> Bool {
  every plate: Plate {
    if outcomes.last_where(outcome => outcome.is_deal_on(plate)) is some(:made(deal)) {
      stands_as_asked(market, plate, deal.asking)
    }
  }
}

fn make_deals(edit game: Game, orders: [Order]) -> List<Outcome> {
  claim are_deals_for(orders, result, old game.market, game.market)
  claim if Game.act returned _ {
    any outcome in result { outcome is :made(_) }
  } else {
    identical(game, old game) and every outcome in result { outcome is :refused(_) }
  }

  claim is_same_turn(old game.market, game.market)

  var outcomes = List<Outcome>()
  for order in orders {
    invariant if Game.act returned _ {
      any outcome in outcomes { outcome is :made(_) }
    } else {
      identical(game, old game) and every outcome in outcomes { outcome is :refused(_) }
    }

    plates: List<Plate> = match order.target {
      :lot(plate) => [plate]
      :all_yours => game.market.holdings(:you)
    }

    if plates.is_empty() { outcomes.push(:refused("You have no land.")) }
    for plate in plates {
      outcomes.push(make_deal(edit game, order.verb, plate, order.asking))
    }
  }

  outcomes
}

// Whether each deal is one that was ordered, and no other lot has changed.
spec fn are_deals_for(orders: [Order], outcomes: [Outcome], before: Market, after: Market) -> Bool {
  are_ordered = every outcome in outcomes {
    if outcome is :made(deal) {
      any order in orders {
        order.verb == deal.verb and order.names(deal.plate) and order.asking == deal.asking
      }
    }
  }

  are_ordered and leaves_other_lots(outcomes, before, after)
}

spec fn leaves_other_lots(outcomes: [Outcome], before: Market, after: Market) -> Bool {
  every plate: Plate {
    after.lots[plate] == before.lots[plate] or any outcome in outcomes { outcome.is_deal_on(plate) }
  }
}

// This leaves the lot at 0, which is safe because no rival moves before it's priced.
fn make_deal(edit game: Game, verb: Verb, plate: Plate, asking: Asking) -> Outcome {
  // It's refused exactly when it would be with any number.
  claim every price: Price {
    (result is :made(_)) == is_allowed(old game.market, Action { verb, plate, price })
  }

  claim if Game.act returned _ {
    result is :made(deal)
      and deal.verb == verb
      and deal.plate == plate
      and deal.asking == asking
      and is_outcome(old game.market, Action { verb, plate, price: 0 }, game.market)
  } else {
    result is :refused(_) and identical(game, old game)
  }

  claim is_same_turn(old game.market, game.market)

  before = game.market.lots[plate]
  _ = game.act(Action { verb, plate, price: 0 }) catch refusal {
    return :refused(narration.explain(refusal, plate, game.market.coins(:you)))
  }

  :made(Deal { verb, plate, asking, lot: before else panic("a deal needs a lot") })
}

fn post_prices(edit game: Game, outcomes: [Outcome], edit done: List<Action>) -> Text {
  claim last_prices_stand(game.market, outcomes)
  claim leaves_other_lots(outcomes, old game.market, game.market)
  claim is_same_turn(old game.market, game.market)
  claim if any outcome in outcomes { outcome is :made(_) } {
    not done.is_empty() and Game.act returned _
  } else {
    identical(game, old game) and done == old done and Game.act never called
  }

  var reply = ""
  for at, outcome in outcomes {
    invariant last_prices_stand(game.market, outcomes[..at])
    invariant leaves_other_lots(outcomes, old game.market, game.market)
    invariant is_same_turn(old game.market, game.market)

    match outcome {
      :refused(explanation) => reply.add("{explanation}\n")
      :made(deal) => {
        action = Action { verb: deal.verb, plate: deal.plate, price: post_price(edit game, deal) }
        done.push(action)
        reply.add("{narrate([:acted(Move { player: :you, action, lot: deal.lot })])}\n")
      }
    }
  }

  reply
}

fn post_price(edit game: Game, deal: Deal) -> Price {
  claim is_outcome(
    old game.market,
    Action { verb: :post, plate: deal.plate, price: result },
    game.market,
  )
  claim stands_as_asked(game.market, deal.plate, deal.asking)

  // So this can't spoil a price that was posted before it.
  claim every plate: Plate {
    guard_due(game.market, plate) == guard_due(old game.market, plate)
  }

  price = pricing.price_for(game.market, deal.plate, deal.asking)
  _ = game.act(Action { verb: :post, plate: deal.plate, price }) catch _ {
    panic("a deal leaves its lot with the player")
  }

  proof own_price_is_ignored(old game.market, game.market, game.market.least_flood_level())
  price
}
