// The computer speculators. Each plans a turn from the public market, and from nothing else.
import ./closing
import ./market { Action, Market, Player, Price, Verb }
import ./rulebook { has_no_needless_last_price, only_changes_movers_prices }
import ./shell { Plate }
import ./valuation { Outlook }

part proofs/rivals

pub data Temperament {
  outlook: Outlook,
  margin_percent: Int,  // the least profit that's worth the outlay
  asking_percent: Int,  // how much of a lot's worth they post
}

pub table temperament_of(player: Player) -> Temperament? {
  :you  => none
  :moss => Temperament { outlook: Outlook { fear: 1.6 }, margin_percent: 10, asking_percent: 75 }
  :vera => Temperament { outlook: Outlook { love_of_blocks: 1.3 }, margin_percent: 20, asking_percent: 60 }
  :gull => Temperament { outlook: Outlook { fear: 0.6 }, margin_percent: 10, asking_percent: 65 }
}

// A purchase or a building that the mover could make.
data Deal { verb: Verb, plate: Plate, cost: Int, gain: Int }

fn Deal.posted_at(self, price: Price) -> Action { Action { verb: @verb, plate: @plate, price } }

// Returns the mover's whole turn: the best deals that they can afford, and then new prices.
pub fn Temperament.plan(self, market: Market) -> List<Action> uses nothing {
  // Each action is announced at the price that the turn leaves.
  claim if after_actions(market, result) is some(end) { prices_stand(end, result) }
  claim if after_actions(market, result) is some(end) { has_no_needless_last_price(end) }

  // Prices come last, since each deal changes what the lots around it are worth.
  var imagined = copy market
  deals = @make_deals(edit imagined)
  @post_prices(edit imagined, deals)
  closing.drop_prices(edit imagined)
  actions_to_reach(imagined, market, deals)
}

fn Temperament.make_deals(self, edit market: Market) -> List<Deal> {
  claim after_deals(old market, result) == market

  var deals = List<Deal>()
  while @best_deal(market) is some(deal) {
    invariant after_deals(old market, deals) == market

    market.act(deal.posted_at(0)) catch _ { panic("only legal deals are considered") }
    deals.push(deal)
  }

  deals
}

fn Temperament.best_deal(self, market: Market) -> Deal? {
  coins = market.coins(market.mover())
  shell.plates
    .filter_map(plate => @deal_at(market, plate))
    .filter(deal => deal.cost <= coins and 100 * deal.gain > (100 + @margin_percent) * deal.cost)
    .max_by(deal => F64(deal.gain) / F64(deal.cost + 1))
}

fn Temperament.deal_at(self, market: Market, plate: Plate) -> Deal? {
  lot = try market.lots[plate]
  me = market.mover()
  worth = @outlook.worth(market, me, plate, lot.building)
  if lot.owner != me {
    return Deal { verb: :buy, plate, cost: lot.price, gain: worth }
  }

  building = try lot.building.next()
  gain = @outlook.worth(market, me, plate, building) - worth
  Deal { verb: :build, plate, cost: building.cost, gain }
}

fn Temperament.post_prices(self, edit market: Market, deals: [Deal]) {
  claim only_changes_movers_prices(old market, market)

  for plate in market.holdings(market.mover()) {
    // If the lot is taken straight away, they should still make their margin on it.
    paid = deals.sum(deal => if deal.plate == plate { deal.cost } else { 0 })
    least = (paid * (100 + @margin_percent)).ceil_div(100)
    price = Price(max(@asking_price(market, plate), least))
    market.post(plate, price) catch _ { panic("an owner can always post") }
  }
}

// Asking less than a lot is worth saves tax, at the risk of losing it. There's no point in paying
// tax on more than anyone could bid after their next rent.
fn Temperament.asking_price(self, market: Market, plate: Plate) -> Price {
  lot = market.lots[plate] else panic("a held plate has a lot")
  worth = @outlook.worth(market, market.mover(), plate, lot.building)
  var richest = 0
  for other in Player.all {
    if other != market.mover() {
      richest = max(richest, market.coins(other) + market.income(other))
    }
  }

  Price(min(worth * @asking_percent / 100, richest + 1))
}

// Returns each deal at its lot's price in `goal`, and then a post for each other new price.
fn actions_to_reach(goal: Market, start: Market, deals: [Deal]) -> List<Action> {
  claim prices_stand(goal, result)
  claim if after_deals(start, deals) is some(dealt)
      and only_changes_movers_prices(dealt, goal)
      and after_actions(start, result) is some(end) {
    end.turn == goal.turn
      and end.purses == goal.purses
      and every plate: Plate { end.lots[plate] == goal.lots[plate] }
  }

  repriced = goal.holdings(goal.mover()).filter(plate => {
    not deals.any(deal => deal.plate == plate) and price_of(goal, plate) != price_of(start, plate)
  })

  actions = deals.map(deal => deal.posted_at(price_of(goal, deal.plate)))
    + repriced.map(plate => Action { verb: :post, plate, price: price_of(goal, plate) })
  proof prices_change_nothing_else(start, deals, actions)
  proof only_named_lots_change(start, actions, goal)
  actions
}

fn price_of(market: Market, plate: Plate) -> Price {
  market.lots[plate]?.price else panic("a held plate has a lot")
}

// Whether each action names the price that its lot has in this market.
spec fn prices_stand(market: Market, actions: [Action]) -> Bool {
  every action in actions { market.lots[action.plate]?.price == action.price }
}

// The market after these actions, or none if one of them is refused.
pub spec fn after_actions(start: Market, actions: [Action]) -> Market? {
  latest = actions.last() else return start
  after_action(try after_actions(start, actions[..actions.size - 1]), latest)
}

fn after_action(market: Market, action: Action) -> Market? {
  var after = copy market
  after.act(action) catch _ { return none }
  after
}
