// Turns the price that the player asked for into a number, from the public market alone.
import ./market { Market, Price }
import ./rulebook { guard_due }
import ./shell { Plate }
import ./threats { guard_price }
import ./valuation { Outlook }

pub type Percent = Int where 0 <= it <= 100

// A share is of the lot's worth to the player, and stops at its guard price.
pub type Asking = exactly(Price) | guard | share(Percent)

// Whether the lot's posted price is what was asked for, going by this market.
pub spec fn stands_as_asked(market: Market, plate: Plate, asking: Asking) -> Bool {
  lot = market.lots[plate] else return false
  match asking {
    :exactly(number) => lot.price == number
    :guard => lot.price == guard_due(market, plate)
    :share(_) => lot.price <= guard_due(market, plate)
  }
}

// The number for a lot of the player's.
pub fn price_for(market: Market, plate: Plate, asking: Asking) -> Price {
  match asking {
    :exactly(number) => number
    :guard => Price(guard_price(market, plate))
    :share(percent) => share_price(market, plate, percent)
  }
}

fn share_price(market: Market, plate: Plate, percent: Percent) -> Price {
  lot = market.lots[plate] else panic("a held plate has a lot")
  worth = Outlook {}.worth(market, :you, plate, lot.building)
  Price(min(worth * percent / 100, guard_price(market, plate)))
}
