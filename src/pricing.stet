// Turns the price that the player asked for into a number, from the public market alone.
import ./market { Action, Market, Price, Verb }
import ./rulebook { guard_due, is_allowed, own_price_is_ignored }
import ./shell { Plate }
import ./threats { guard_price }
import ./valuation { Outlook }

pub type Percent = Int where 0 <= it <= 100

// A share is of the lot's worth to the player, and stops at its guard price.
pub type Asking = exactly(Price) | guard | share(Percent)

// Whether the lot's posted price is what was asked for, going by this market.
pub spec fn stands_as_asked(market: Market, plate: Plate, asking: Asking) -> Bool {
  lot = market.lots[plate] else return false
  match asking {
    :exactly(number) => lot.price == number
    :guard => lot.price == guard_due(market, plate)
    :share(_) => lot.price <= guard_due(market, plate)
  }
}

// The action as it would be typed with a number. This may fail with that action's refusal.
pub fn action_for(market: Market, verb: Verb, plate: Plate, asking: Asking) -> Action {
  claim if succeeds { result.verb == verb and result.plate == plate }

  price = match asking {
    :exactly(number) => number
    :guard => Price(guard_price(after_deal(market, verb, plate), plate))
    :share(percent) => share_price(after_deal(market, verb, plate), plate, percent)
  }

  Action { verb, plate, price }
}

// Any price will do here, since the player's own prices have no part in a reach or a worth.
fn after_deal(market: Market, verb: Verb, plate: Plate) -> Market {
  var imagined = copy market
  imagined.act(Action { verb, plate, price: 0 })
  imagined
}

fn share_price(market: Market, plate: Plate, percent: Percent) -> Price {
  lot = market.lots[plate] else panic("a held plate has a lot")
  worth = Outlook {}.worth(market, :you, plate, lot.building)
  Price(min(worth * percent / 100, guard_price(market, plate)))
}

// Takes the action for real, with the price that was worked out beforehand. Nothing calls this.
pub fn price_stands_as_asked(
  edit market: Market,
  verb: Verb,
  plate: Plate,
  asking: Asking,
) -> Bool {
  require not market.is_over(), market.mover() == :you

  // It's refused exactly when it would be with any number.
  claim every price: Price {
    succeeds == is_allowed(old market, Action { verb, plate, price })
  }

  // `guard` posts the guard price that the lot then has, and a percentage never posts more.
  claim if succeeds { result }

  imagined = after_deal(market, verb, plate)
  action = action_for(market, verb, plate, asking)
  market.act(action)
  proof own_price_is_ignored(imagined, market, market.least_flood_level())
  match asking {
    :exactly(number) => action.price == number
    :guard => action.price == guard_price(market, plate)
    :share(_) => action.price <= guard_price(market, plate)
  }
}
