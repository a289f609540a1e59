import ./helpers {
  at, finish_tide, is_closing_turn, opening_market, pass, risen_market, rivals_wild_turns, wait_for,
}
import ./market { Signal }

const rules: [u8] = embed "rules.txt"

fn temperament(rival: Player) -> Temperament { temperament_of(rival) else panic("it's a rival") }

fn movers_plan(market: Market) -> List<Action> { temperament(market.mover()).plan(market) }

fn after_plan(position: Market) -> Market {
  var market = copy position
  for action in movers_plan(position) { market.act(action) }
  market
}

fn buys(plan: [Action], name: Str) -> Bool {
  plan.any(action => action.verb == :buy and action.plate == at(name))
}

test "each rival pounces on an underpriced lot, and leaves an overpriced one" {
  rival = each(Player.moss, Player.vera, Player.gull)
  (price, is_bought) = each((0, true), (12, true), (40, false))
  var market = opening_market()
  _ = market.buy(at("D2"), Price(price))
  wait_for(edit market, rival)
  expect buys(movers_plan(market), "D2") == is_bought
}

test "a rival pays more for a lot that adjoins their own" {
  (home, is_bought) = each(("C2", true), ("B2", false))
  var market = opening_market()
  _ = market.buy(at("D2"), 30)
  pass(edit market)
  _ = market.buy(at(home), 30)
  deal = temperament(:moss).deal_at(market, at("D2")) else panic("D2 is for sale")
  expect (deal.gain > deal.cost) == is_bought
}

test "a rival buys cheap low ground, unless a dive is signaled" {
  signal = each(Signal.all)
  var market = risen_market(signal)
  _ = market.buy(at("A1"), 3)
  pass(edit market)
  expect buys(movers_plan(market), "A1") == (signal == :rise)
}

test "a rival pays no tax on a doomed lot" {
  var market = risen_market(:rise)
  owner = market.mover()
  _ = market.buy(at("A1"), 30)
  _ = finish_tide(edit market, :deep_dive)
  wait_for(edit market, owner)
  expect movers_plan(market).has(Action { verb: :post, plate: at("A1"), price: 0 })
}

test "a rival asks no more than it takes to put a lot out of everyone's reach" {
  var market = opening_market()
  _ = market.buy(at("D2"), 0)
  _ = market.buy(at("C2"), 0)
  pass(edit market)
  for name in ["D2", "C2"] { _ = market.buy(at(name), 0) }
  for _ in 0..2 { _ = market.build(at("D2"), 0) }

  // The richest of the others has 60 coins and no rent, and the inn is worth far more.
  expect temperament(:moss).asking_price(market, at("D2")) == 61
}

test "a lot that's sold to a rival costs at least a tenth more to buy straight back" {
  var market = opening_market()
  while not market.is_over() {
    if market.mover() != :you {
      for action in movers_plan(market) {
        lot = market.lots[action.plate] else panic("the plan names a dry plate")
        if action.verb == :buy and not is_closing_turn(market.tide(), market.mover()) {
          expect 10 * action.price >= 11 * lot.price
        }

        market.act(action)
      }
    }

    pass(edit market)
  }
}

test "in any position, a rival's plan is legal and leaves no bargain that they could pay for" (
  seed: u32,
) {
  for position in rivals_wild_turns(seed) {
    market = after_plan(position)
    rival = market.mover()
    for plate in shell.plates {
      lot = market.lots[plate] else continue
      if lot.owner != rival and lot.price <= market.coins(rival) {
        // No rival holds out for a profit of more than a fifth.
        expect 5 * temperament(rival).outlook.worth(market, rival, plate, lot.building)
          <= 6 * lot.price
      }
    }
  }
}

// A calm tide 7, in which the rival is to move and owns just these lots.
fn market_of(rival: Player, homes: [Str]) -> Market {
  var market = risen_market(:rise)
  wait_for(edit market, rival)
  for name in homes { _ = market.buy(at(name), 30) }
  market
}

// The price at which the lot would earn the rival just their margin.
fn top_bid(rival: Player, name: Str, homes: [Str] = []) -> F64 {
  deal = temperament(rival).deal_at(market_of(rival, homes), at(name)) else panic("it's for sale")
  F64(100 * deal.gain) / F64(100 + temperament(rival).margin_percent)
}

fn premium_for_adjoining(rival: Player) -> F64 {
  top_bid(rival, "D2", ["C2"]) - top_bid(rival, "D2")
}

// What the table of lots would say in the rival's place.
fn fair_worth(rival: Player, name: Str, homes: [Str] = []) -> F64 {
  F64(Outlook {}.worth(market_of(rival, homes), rival, at(name), :bare))
}

// How much of a lot's worth the rival posts, when it's their only one.
fn share_asked(rival: Player, name: Str) -> F64 {
  price = temperament(rival).asking_price(market_of(rival, [name]), at(name))
  F64(price) / fair_worth(rival, name)
}

fn rules_say(words: Str) -> Bool { rules.utf8_lossy().replace("\n", " ").contains(words) }

test "the rules are right about Moss" {
  other = each(Player.vera, Player.gull)
  expect rules_say("Moss dreads the water, and lets low ground go cheap.")
  expect top_bid(:moss, "A1") < top_bid(other, "A1")
  expect share_asked(:moss, "A1") < share_asked(other, "A1")
}

test "the rules are right about Vera" {
  other = each(Player.moss, Player.gull)
  expect rules_say("Vera prizes a lot beside her own, and underprices a stray one.")
  expect premium_for_adjoining(:vera) > premium_for_adjoining(other)
  expect share_asked(:vera, "D2") < share_asked(other, "D2")
}

test "the rules are right about Gull" {
  expect rules_say("Gull thinks that the sea won't come.")
  expect top_bid(:gull, "A1") > fair_worth(:gull, "A1")
}

// The price that the mover would end their turn with on each of their lots, if they dropped none.
fn usual_prices(position: Market) -> Map<Plate, Int> {
  var market = copy position, spent = [0; shell.plate_count]
  rival = market.mover()
  for action in movers_plan(position) {
    coins = market.coins(rival)
    market.act(action)
    spent[action.plate] += coins - market.coins(rival)
  }

  Map.of(market.holdings(rival), plate => {
    with_margin = (spent[plate] * (100 + temperament(rival).margin_percent)).ceil_div(100)
    (plate, max(temperament(rival).asking_price(market, plate), with_margin))
  })
}

test "in any position, only Moss and Vera drop their prices, and only in the last tide" (
  seed: u32,
) {
  for position in rivals_wild_turns(seed) {
    market = after_plan(position)
    for plate, usual in usual_prices(position) {
      expected = match (market.tide(), market.mover()) {
        (12, :vera) => 0
        (12, :moss) => max(0, min(usual, market.coins(:vera) + 1))
        else => usual
      }

      expect market.lots[plate]?.price == Price(expected)
    }

    // Each move is announced at the price that stands, and no price is posted again unchanged.
    for action in movers_plan(position) {
      expect market.lots[action.plate]?.price == action.price
      expect action.verb != :post or position.lots[action.plate]?.price != action.price
    }
  }
}

test "in any position, dropping the last prices changes nothing but Moss's and Vera's tax" (
  seed: u32,
) {
  position = rivals_wild_turns(seed).last_where(market => market.mover() == :moss)
    else panic("Moss has a last turn")
  var market = copy position, undropped = copy position
  while not market.is_over() {
    market = after_plan(market)
    usual = usual_prices(undropped)
    undropped = after_plan(undropped)
    for plate, price in usual { undropped.post(plate, Price(price)) }
    pass(edit market)
    pass(edit undropped)
  }

  expect market.sales == undropped.sales
  for player in [Player.you, :gull] { expect market.fortune(player) == undropped.fortune(player) }
  for player in [Player.moss, :vera] {
    expect market.appraisal(player) == undropped.appraisal(player)
    expect market.coins(player) >= undropped.coins(player)
  }
}

test "the rules explain the last prices" {
  expect rules_say(
    "In the last tide, Moss and Vera drop their prices to what keeps off anyone still to move."
  )
}
