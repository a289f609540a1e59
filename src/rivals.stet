// The computer speculators. Each plans a turn from the public market, and from nothing else.
import ./market { Action, Market, Player, Price, Verb, tide_count }
import ./shell { Plate }
import ./valuation { Outlook }

pub data Temperament {
  outlook: Outlook,
  margin_percent: Int,  // the least profit that's worth the outlay
  asking_percent: Int,  // how much of a lot's worth they post
}

pub table temperament_of(player: Player) -> Temperament? {
  :you  => none
  :moss => Temperament { outlook: Outlook { fear: 1.6 }, margin_percent: 10, asking_percent: 75 }
  :vera => Temperament { outlook: Outlook { love_of_blocks: 1.3 }, margin_percent: 20, asking_percent: 60 }
  :gull => Temperament { outlook: Outlook { fear: 0.6 }, margin_percent: 10, asking_percent: 65 }
}

// A purchase or a building that the mover could make.
data Deal { verb: Verb, plate: Plate, cost: Int, gain: Int }

// Returns the mover's whole turn: the best deals that they can afford, and then new prices.
pub fn Temperament.plan(self, market: Market) -> List<Action> uses nothing {
  var imagined = copy market, deals = List<Deal>()
  while @best_deal(imagined) is some(deal) {
    imagined.act(Action { verb: deal.verb, plate: deal.plate, price: 0 }) catch _ {
      panic("only legal deals are considered")
    }

    deals.push(deal)
  }

  // Prices come last, since each deal changes what the lots around it are worth.
  var actions = deals.map(deal => {
    // If the lot is taken straight away, they should still make their margin on it.
    paid = deals.filter(other => other.plate == deal.plate).sum(other => other.cost)
    least = (paid * (100 + @margin_percent)).ceil_div(100)
    price = price_to_post(imagined, Price(max(@asking_price(imagined, deal.plate), least)))
    Action { verb: deal.verb, plate: deal.plate, price }
  })

  for plate in imagined.holdings(market.mover()) {
    price = price_to_post(imagined, @asking_price(imagined, plate))
    if not deals.any(deal => deal.plate == plate) and market.lots[plate]?.price != price {
      actions.push(Action { verb: :post, plate, price })
    }
  }

  actions
}

fn Temperament.best_deal(self, market: Market) -> Deal? {
  coins = market.coins(market.mover())
  shell.plates
    .filter_map(plate => @deal_at(market, plate))
    .filter(deal => deal.cost <= coins and 100 * deal.gain > (100 + @margin_percent) * deal.cost)
    .max_by(deal => F64(deal.gain) / F64(deal.cost + 1))
}

fn Temperament.deal_at(self, market: Market, plate: Plate) -> Deal? {
  lot = try market.lots[plate]
  me = market.mover()
  worth = @outlook.worth(market, me, plate, lot.building)
  if lot.owner != me {
    return Deal { verb: :buy, plate, cost: lot.price, gain: worth }
  }

  building = try lot.building.next()
  gain = @outlook.worth(market, me, plate, building) - worth
  Deal { verb: :build, plate, cost: building.cost, gain }
}

// Asking less than a lot is worth saves tax, at the risk of losing it. There's no point in paying
// tax on more than anyone could bid after their next rent.
fn Temperament.asking_price(self, market: Market, plate: Plate) -> Price {
  lot = market.lots[plate] else panic("a held plate has a lot")
  worth = @outlook.worth(market, market.mover(), plate, lot.building)
  var richest = 0
  for other in Player.all {
    if other != market.mover() {
      richest = max(richest, market.coins(other) + market.income(other))
    }
  }

  Price(min(worth * @asking_percent / 100, richest + 1))
}

// The game's last two turns are Moss's and Vera's. Nobody can buy from her, and she gets no more
// coins before she moves, so a higher price than these would only add tax. `market` has the mover's
// deals in it, since they may have paid her.
fn price_to_post(market: Market, usual: Price) -> Price {
  if market.tide() != tide_count { return usual }
  match market.mover() {
    :vera => 0
    :moss if market.coins(:vera) < 0 => 0
    :moss => Price(min(usual, market.coins(:vera) + 1))
    :gull | :you => usual
  }
}
