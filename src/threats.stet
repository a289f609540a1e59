// Who moves before the player does again, and what they could pay, from the public market alone.
import ./market { Market, Player, mover_at, player_count, tide_count }
import ./rulebook { guard_due, turn_of }
import ./shell { Plate }

pub const rivals = [Player.moss, :vera, :gull]

// The rivals who have a turn before the player's next, in order.
pub data Lineup { this_tide: List<Player> = [], next_tide: List<Player> = [] }

pub fn lineup(market: Market) -> Lineup {
  require not market.is_over(), market.mover() == :you

  spec tide = market.tide()
  spec end = min(turn_of(:you, tide + 1), 12 * 4)
  claim every player: Player {
    result.this_tide.has(player) == (market.turn < turn_of(player, tide))
  }

  claim every player: Player {
    result.next_tide.has(player) == (turn_of(player, tide + 1) < end)
  }

  var ahead = Lineup {}
  for turn in market.turn + 1..tide_count * player_count {
    invariant turn <= end
    invariant every player: Player {
      ahead.this_tide.has(player) == (market.turn < turn_of(player, tide) < turn)
        and ahead.next_tide.has(player) == (turn_of(player, tide + 1) < turn)
    }

    mover = mover_at(turn)
    if mover == :you { break }
    if turn < market.tide() * player_count {
      ahead.this_tide.push(mover)
    } else {
      ahead.next_tide.push(mover)
    }
  }

  ahead
}

// The most that the rival could have in hand on one of these turns, if no rival acted meanwhile.
fn Lineup.reach(self, market: Market, rival: Player) -> Int? {
  coins = market.coins(rival)
  moves_now = @this_tide.has(rival)
  if not @next_tide.has(rival) {
    return if moves_now { coins } else { none }
  }

  after_tide = coins - market.tax(rival) + market.best_income(rival)
  if moves_now { max(coins, after_tide) } else { after_tide }
}

pub fn reach(market: Market, rival: Player) -> Int? { lineup(market).reach(market, rival) }

// The rival's reach on the turns when this lot could still be the player's.
fn reach_for_lot(market: Market, rival: Player, plate: Plate) -> Int? {
  var ahead = lineup(market)
  if market.heights[plate] <= market.least_flood_level() { ahead.next_tide.clear() }
  ahead.reach(market, rival)
}

// The lowest price for this lot that's beyond every rival's reach.
pub fn guard_price(market: Market, plate: Plate) -> Int {
  claim result == guard_due(market, plate)

  var price = 0
  for rival in rivals {
    if reach_for_lot(market, rival, plate) is some(coins) { price = max(price, coins + 1) }
  }

  price
}

// The player's lots whose posted prices the rival's reach meets.
pub fn lots_in_reach(market: Market, rival: Player) -> List<Plate> {
  market.holdings(:you).filter(plate => {
    market.lots[plate] is some(lot)
      and reach_for_lot(market, rival, plate) is some(coins)
      and lot.price <= coins
  })
}
