// The one exception to how rivals price their lots. The game's last two turns are Moss's and
// Vera's. Nobody can buy from her, and she gets no more coins once Moss has moved, so each drops
// any price that would only add tax.
import ./market { Market, Price, tide_count }
import ./rulebook {
  has_no_needless_last_price, is_closing, is_in_reach_of_later_mover, is_needlessly_high,
  only_changes_movers_prices,
}

// This has to follow the mover's deals, since they may have paid Vera.
pub fn drop_prices(edit market: Market) {
  claim has_no_needless_last_price(market)
  claim only_changes_movers_prices(old market, market)

  holdings = market.holdings(market.mover())
  for done, plate in holdings {
    invariant only_changes_movers_prices(old market, market)
    invariant every held in holdings[..done] {
      if is_closing(market) and market.lots[held] is some(lot) {
        not is_needlessly_high(old market, lot.price)
      }
    }

    lot = market.lots[plate] else panic("a held plate has a lot")
    price = price_to_post(market, lot.price)
    market.post(plate, price) catch _ { panic("an owner can always post") }
  }
}

fn price_to_post(market: Market, usual: Price) -> Price {
  claim if is_closing(market) { not is_needlessly_high(market, result) } else { result == usual }

  // A price only ever drops, and never to one that a player who is still to move could pay.
  claim result == usual or (result < usual and not is_in_reach_of_later_mover(market, result))

  if market.tide() != tide_count { return usual }
  match market.mover() {
    :vera => 0
    :moss if market.coins(:vera) < 0 => 0
    :moss => Price(min(usual, market.coins(:vera) + 1))
    :gull | :you => usual
  }
}
