// The computer speculators. Each plans a turn from the public market, and from nothing else.
import ./market { Action, Market, Player, Price, Verb, tide_count }
import ./rulebook { is_closing, is_in_reach_of_later_mover, is_needlessly_high }
import ./shell { Plate }
import ./valuation { Outlook }

pub data Temperament {
  outlook: Outlook,
  margin_percent: Int,  // the least profit that's worth the outlay
  asking_percent: Int,  // how much of a lot's worth they post
}

pub table temperament_of(player: Player) -> Temperament? {
  :you  => none
  :moss => Temperament { outlook: Outlook { fear: 1.6 }, margin_percent: 10, asking_percent: 75 }
  :vera => Temperament { outlook: Outlook { love_of_blocks: 1.3 }, margin_percent: 20, asking_percent: 60 }
  :gull => Temperament { outlook: Outlook { fear: 0.6 }, margin_percent: 10, asking_percent: 65 }
}

// A purchase or a building that the mover could make.
data Deal { verb: Verb, plate: Plate, cost: Int, gain: Int }

// Returns the mover's whole turn: the best deals that they can afford, and then new prices.
pub fn Temperament.plan(self, market: Market) -> List<Action> uses nothing {
  // A closing turn names no price above the ceiling, and overlooks no lot that's above it.
  claim if is_closing(market) {
    every action in result { action.price <= ceiling_after(market, result) }
  }

  claim if is_closing(market) {
    every plate: Plate {
      if market.lots[plate] is some(lot) and lot.owner == market.mover() {
        lot.price <= ceiling_after(market, result) or any action in result { action.plate == plate }
      }
    }
  }

  var imagined = copy market, deals = List<Deal>()
  while @best_deal(imagined) is some(deal) {
    invariant is_later_in_turn(market, imagined)
    invariant if market.mover() != :vera {
      imagined.coins(:vera)
        == market.coins(:vera) + deals.sum(made => paid_to_vera(market, made.verb, made.plate))
    }

    imagined.act(Action { verb: deal.verb, plate: deal.plate, price: 0 }) catch _ {
      panic("only legal deals are considered")
    }

    deals.push(deal)
  }

  // Prices come last, since each deal changes what the lots around it are worth.
  var actions = deals.map(deal => {
    // If the lot is taken straight away, they should still make their margin on it.
    paid = deals.filter(other => other.plate == deal.plate).sum(other => other.cost)
    least = (paid * (100 + @margin_percent)).ceil_div(100)
    price = price_to_post(imagined, Price(max(@asking_price(imagined, deal.plate), least)))
    Action { verb: deal.verb, plate: deal.plate, price }
  })

  proof pays_the_same(market, deals, actions)
  spec ceiling = ceiling_after(market, actions)
  holdings = imagined.holdings(market.mover())
  for done, plate in holdings {
    invariant if market.mover() != :vera {
      imagined.coins(:vera) == veras_coins_after(market, actions)
    }

    invariant if is_closing(market) {
      every action in actions { action.price <= ceiling }
    }

    invariant every at, deal in deals { actions.get(at)?.plate == deal.plate }
    invariant if is_closing(market) {
      every held in holdings[..done] {
        (market.lots[held] is some(lot) and lot.price <= ceiling)
          or any action in actions { action.plate == held }
      }
    }

    price = price_to_post(imagined, @asking_price(imagined, plate))
    if not deals.any(deal => deal.plate == plate) and market.lots[plate]?.price != price {
      actions.push(Action { verb: :post, plate, price })
    }
  }

  actions
}

// The most that's worth asking in a closing turn that has these actions.
pub spec fn ceiling_after(start: Market, actions: [Action]) -> Int {
  if start.mover() == :vera { return 0 }
  max(0, veras_coins_after(start, actions) + 1)
}

pub spec fn veras_coins_after(start: Market, actions: [Action]) -> Int {
  start.coins(:vera) + actions.sum(action => paid_to_vera(start, action.verb, action.plate))
}

spec fn paid_to_vera(start: Market, verb: Verb, plate: Plate) -> Int {
  if verb == :buy and start.lots[plate] is some(lot) and lot.owner == :vera { lot.price } else { 0 }
}

// Putting prices on the deals doesn't change what they pay Vera.
proof fn pays_the_same(start: Market, deals: [Deal], actions: [Action]) {
  require actions.size == deals.size
  require every at, deal in deals {
    actions[at].verb == deal.verb and actions[at].plate == deal.plate
  }

  claim actions.sum(action => paid_to_vera(start, action.verb, action.plate))
    == deals.sum(deal => paid_to_vera(start, deal.verb, deal.plate))

  if deals.size > 0 {
    pays_the_same(start, deals[..deals.size - 1], actions[..deals.size - 1])
  }
}

// It's the same turn, the mover has kept their lots, and nobody else's has changed.
pub spec fn is_later_in_turn(start: Market, now: Market) -> Bool {
  now.turn == start.turn and every plate: Plate {
    now.owns(start.mover(), plate) or now.lots[plate] == start.lots[plate]
  }
}

fn Temperament.best_deal(self, market: Market) -> Deal? {
  coins = market.coins(market.mover())
  shell.plates
    .filter_map(plate => @deal_at(market, plate))
    .filter(deal => deal.cost <= coins and 100 * deal.gain > (100 + @margin_percent) * deal.cost)
    .max_by(deal => F64(deal.gain) / F64(deal.cost + 1))
}

fn Temperament.deal_at(self, market: Market, plate: Plate) -> Deal? {
  lot = try market.lots[plate]
  me = market.mover()
  worth = @outlook.worth(market, me, plate, lot.building)
  if lot.owner != me {
    return Deal { verb: :buy, plate, cost: lot.price, gain: worth }
  }

  building = try lot.building.next()
  gain = @outlook.worth(market, me, plate, building) - worth
  Deal { verb: :build, plate, cost: building.cost, gain }
}

// Asking less than a lot is worth saves tax, at the risk of losing it. There's no point in paying
// tax on more than anyone could bid after their next rent.
fn Temperament.asking_price(self, market: Market, plate: Plate) -> Price {
  lot = market.lots[plate] else panic("a held plate has a lot")
  worth = @outlook.worth(market, market.mover(), plate, lot.building)
  var richest = 0
  for other in Player.all {
    if other != market.mover() {
      richest = max(richest, market.coins(other) + market.income(other))
    }
  }

  Price(min(worth * @asking_percent / 100, richest + 1))
}

// The game's last two turns are Moss's and Vera's. Nobody can buy from her, and she gets no more
// coins before she moves, so a higher price than these would only add tax. `market` has the mover's
// deals in it, since they may have paid her.
fn price_to_post(market: Market, usual: Price) -> Price {
  claim if is_closing(market) { not is_needlessly_high(market, result) } else { result == usual }

  // A price only ever drops, and never to one that a player who is still to move could pay.
  claim result == usual or (result < usual and not is_in_reach_of_later_mover(market, result))

  if market.tide() != tide_count { return usual }
  match market.mover() {
    :vera => 0
    :moss if market.coins(:vera) < 0 => 0
    :moss => Price(min(usual, market.coins(:vera) + 1))
    :gull | :you => usual
  }
}
