// The rules of rules.txt and NOTES.md, for claims to use. The numbers are written out again on
// purpose, so that a slip in the market's tables can't change the rule too.
import ./market { Action, Lot, Lots, Market, Player, Sale, Signal, mover_at }
import ./shell { Height, Heights, Plate, plate_count }

part proofs/rulebook

// ---- Turns

// Whoever goes first in one tide goes last in the next.
pub spec fn turn_of(player: Player, tide: Int) -> Int {
  4 * (tide - 1) + (Int(player) - (tide - 1)).floor_mod(4)
}

// Whether neither the turtle nor a rival has had a part in what came between the two.
pub spec fn is_same_turn(before: Market, after: Market) -> Bool {
  after.turn == before.turn
    and after.signal == before.signal
    and rivals_purchases(after) == rivals_purchases(before)
}

spec fn rivals_purchases(market: Market) -> [Sale] {
  market.sales.filter(sale => sale.buyer != :you)
}

// ---- Buying, building and posting

// Whether the mover may take this action.
pub spec fn is_allowed(market: Market, action: Action) -> Bool {
  lot = market.lots[action.plate] else return false
  is_theirs = lot.owner == market.mover()
  can_pay = cost_of(action, lot) <= market.purses[Int(market.mover())]
  match action.verb {
    :buy => not is_theirs and can_pay
    :build => is_theirs and lot.building != :inn and can_pay
    :post => is_theirs
  }
}

spec fn cost_of(action: Action, lot: Lot) -> Int {
  match action.verb {
    :buy => lot.price
    :build => if lot.building == :bare { 20 } else { 30 }
    :post => 0
  }
}

// Whether `after` is just what the mover's action makes of `before`.
pub spec fn is_outcome(before: Market, action: Action, after: Market) -> Bool {
  was = before.lots[action.plate] else return false
  lot = after.lots[action.plate] else return false
  mover = before.mover()
  is_sale = action.verb == :buy
  sale = Sale {
    tide: before.tide(),
    plate: action.plate,
    seller: was.owner,
    buyer: mover,
    price: was.price,
  }

  has_right_building = if action.verb == :build {
    (was.building, lot.building) is (:bare, :hut) | (:hut, :inn)
  } else {
    lot.building == was.building
  }

  is_paid_for = every player: Player {
    paid = if player == mover { cost_of(action, was) } else { 0 }
    received = if is_sale and player == was.owner { was.price } else { 0 }
    after.purses[Int(player)] == before.purses[Int(player)] - paid + received
  }

  lot.owner == mover
    and lot.price == action.price
    and has_right_building
    and is_paid_for
    and after.sales == (if is_sale { before.sales + [sale] } else { before.sales })
    and only_changes_lot(before, after, action.plate)
}

pub spec fn only_changes_lot(before: Market, after: Market, plate: Plate) -> Bool {
  after.heights == before.heights
    and after.turn == before.turn
    and after.signal == before.signal
    and every other in 0..plate_count { other == plate or after.lots[other] == before.lots[other] }
}

pub spec fn only_changes_movers_prices(before: Market, after: Market) -> Bool {
  after.turn == before.turn and after.purses == before.purses and every plate: Plate {
    if before.lots[plate] is some(was) and was.owner == before.mover() {
      after.lots[plate] is some(lot) and lot.owner == was.owner and lot.building == was.building
    } else {
      after.lots[plate] == before.lots[plate]
    }
  }
}

// What a tide makes of a lot that the sea doesn't reach. Only the harbor changes its price.
pub spec fn after_dry_tide(lot: Lot) -> Lot {
  if lot.owner is none { Lot { ..lot, price: lot.price * 3 / 4 } } else { lot }
}

// An owner only loses a lot by being paid their price in a recorded sale, or as a tide ends whose
// signal put the lot at risk.
pub spec fn robs_nobody(before: Market, after: Market) -> Bool {
  every plate in 0..plate_count {
    if before.lots[plate] is some(lot)
        and lot.owner is some(owner)
        and after.lots[plate]?.owner != owner {
      is_sold = after.purses[Int(owner)] == before.purses[Int(owner)] + lot.price
        and after.sales.size > before.sales.size
        and after.sales.last() is some(sale)
        and sale.plate == plate
        and sale.seller == owner
        and sale.price == lot.price
      is_washed =
        after.tide() > before.tide() and not is_said_safe(before.signal, before.heights[plate])
      is_sold or is_washed
    }
  }
}

// ---- Tax and rent

// A tax is a tenth of the prices on the player's lots, rounded up.
pub spec fn is_tax_on(tax: Int, lots: Lots, player: Player) -> Bool {
  posted = lots.sum(slot => if slot is some(lot) and lot.owner == player { lot.price } else { 0 })
  posted <= 10 * tax < posted + 10
}

// What a plate pays its owner each tide.
pub spec fn rent_due(lots: Lots, heights: Heights, plate: Plate) -> Int {
  claim result >= 0

  lot = lots[plate] else return 0
  if lot.owner is none { return 0 }
  adjoining = shell.neighbors[plate].count(other => lots[other]?.owner == lot.owner)
  bare_rent = [8, 6, 4, 3][heights[plate] - 1] + adjoining
  match lot.building {
    :bare => bare_rent
    :hut => 2 * bare_rent
    :inn => 3 * bare_rent
  }
}

pub spec fn income_due(lots: Lots, heights: Heights, player: Player) -> Int {
  plates_of(lots, player).sum(plate => rent_due(lots, heights, plate))
}

spec fn plates_of(lots: Lots, player: Player) -> [Plate] {
  shell.plates.filter(plate => lots[plate]?.owner == player)
}

// ---- Dives

pub spec fn is_said_safe(signal: Signal, height: Height) -> Bool {
  match signal {
    :rise => true
    :shallow_dive => height >= 3
    :deep_dive => height == 4
  }
}

pub spec fn is_said_doomed(signal: Signal, height: Height) -> Bool {
  match signal {
    :rise => false
    :shallow_dive => height == 1
    :deep_dive => height <= 2
  }
}

// The rent that a player has left once the sea has covered everything up to this height.
pub spec fn income_above(lots: Lots, heights: Heights, level: Int, player: Player) -> Int {
  shell.plates.sum(plate => rent_above(lots, heights, level, player, plate))
}

spec fn rent_above(lots: Lots, heights: Heights, level: Int, player: Player, plate: Plate) -> Int {
  lot = lots[plate] else return 0
  if lot.owner != player or heights[plate] <= level { return 0 }
  adjoining =
    shell.neighbors[plate].count(other => lots[other]?.owner == player and heights[other] > level)
  bare_rent = [8, 6, 4, 3][heights[plate] - 1] + adjoining
  match lot.building {
    :bare => bare_rent
    :hut => 2 * bare_rent
    :inn => 3 * bare_rent
  }
}

// ---- Fortunes

// What the player's land adds to their fortune.
pub spec fn land_value(lots: Lots, heights: Heights, player: Player) -> Int {
  plates_of(lots, player).sum(plate => rent_due(lots, heights, plate) * (heights[plate] + 1))
}

// ---- Reaches and guard prices

// Stands for the coins in hand when nobody could pay any price, because no rival has a turn or all
// who do are in debt. It's one less than the lowest price.
const nobody_can_pay = -1

// A lot's guard price is one more than the most that a rival has before the player's next turn. If
// that's `nobody_can_pay`, it comes to 0.
pub spec fn guard_due(market: Market, plate: Plate) -> Int {
  1 + most_in_hand(market, plate, market.least_flood_level(), turn_of(:you, market.tide() + 1))
}

// The most that an idle rival has on a turn before `end` when the lot is above water, or else
// `nobody_can_pay`.
pub spec fn most_in_hand(market: Market, plate: Plate, level: Int, end: Int) -> Int {
  moss = most_in_hand_of(market, :moss, plate, level, end)
  vera = most_in_hand_of(market, :vera, plate, level, end)
  gull = most_in_hand_of(market, :gull, plate, level, end)
  max(moss, max(vera, gull))
}

spec fn most_in_hand_of(market: Market, rival: Player, plate: Plate, level: Int, end: Int) -> Int {
  moves_now = market.turn < turn_of(rival, market.tide()) < end
  moves_next =
    turn_of(rival, market.tide() + 1) < min(end, 12 * 4) and market.heights[plate] > level
  now = if moves_now { market.coins(rival) } else { nobody_can_pay }
  next = if moves_next { coins_after_tide(market, level, rival) } else { nobody_can_pay }
  max(nobody_can_pay, max(now, next))
}

// A player's coins once this tide has ended with the sea at this height, if nobody acts first.
pub spec fn coins_after_tide(market: Market, level: Int, player: Player) -> Int {
  market.coins(player)
    - market.tax(player)
    + income_above(market.lots, market.heights, level, player)
}

// ---- The last tide

// Moss and Vera leave no higher last price than it takes to keep off everyone still to move.
pub spec fn has_no_needless_last_price(market: Market) -> Bool {
  every plate: Plate {
    if is_closing(market) and market.lots[plate] is some(lot) and lot.owner == market.mover() {
      not is_needlessly_high(market, lot.price)
    }
  }
}

// Whether it's Moss's or Vera's turn in the last tide.
pub spec fn is_closing(market: Market) -> Bool {
  market.tide() == 12 and market.mover() is :moss | :vera
}

// Whether a lower price would keep off everyone who is still to move, too.
pub spec fn is_needlessly_high(market: Market, price: Int) -> Bool {
  price > 0 and not is_in_reach_of_later_mover(market, price - 1)
}

// Whether anyone who has a turn after this one has the coins for this price.
pub spec fn is_in_reach_of_later_mover(market: Market, price: Int) -> Bool {
  any turn in market.turn + 1..12 * 4 { price <= market.purses[Int(mover_at(turn))] }
}
