// Turns the price that the player asked for into a number, from the public market alone.
import ./market { Action, Market, Price, Verb }
import ./shell { Plate }
import ./threats { guard_price }
import ./valuation { Outlook }

pub type Percent = Int where 0 <= it <= 100

// A share is of the lot's worth to the player, and stops at its guard price.
pub type Asking = exactly(Price) | guard | share(Percent)

// The action as it would be typed with a number. This may fail with that action's refusal.
pub fn action_for(market: Market, verb: Verb, plate: Plate, asking: Asking) -> Action {
  price = match asking {
    :exactly(number) => number
    :guard => Price(guard_price(after_deal(market, verb, plate), plate))
    :share(percent) => share_price(after_deal(market, verb, plate), plate, percent)
  }

  Action { verb, plate, price }
}

// Any price will do here, since the player's own prices have no part in a reach or a worth.
fn after_deal(market: Market, verb: Verb, plate: Plate) -> Market {
  var imagined = copy market
  imagined.act(Action { verb, plate, price: 0 })
  imagined
}

fn share_price(market: Market, plate: Plate, percent: Percent) -> Price {
  lot = market.lots[plate] else panic("a held plate has a lot")
  worth = Outlook {}.worth(market, :you, plate, lot.building)
  Price(min(worth * percent / 100, guard_price(market, plate)))
}
