// What a guard price is good for. This passes real turns, while src/threats.stet only does sums, so
// don't merge the two. Nothing here is called.
import ./market { Market, Player, Whim, flood_level }
import ./rulebook {
  coins_after_tide, income_after_dive, less_is_left_by_a_deeper_dive, most_in_hand, turn_of,
}
import ./shell { Plate }
import ./threats { guard_price }

// Ends the player's turn, and passes play on until their next, with no rival acting.
pub fn guard_price_is_just_enough(start: Market, plate: Plate, whim: Whim) -> Bool {
  require not start.is_over(), start.mover() == :you, start.owns(:you, plate)

  // No rival has the guard price on a turn when the lot is still the player's. If any dive is as
  // shallow as it can be, one of them has each lower price.
  claim result

  spec level = flood_level(start.signal, whim.goes_deeper)

  // `most` stays below the lowest price unless a rival could pay that.
  var market = copy start, most = -1
  loop {
    invariant start.turn <= market.turn < turn_of(:you, start.tide() + 1)
    invariant most == most_in_hand(start, plate, level, market.turn + 1)
    invariant if market.tide() == start.tide() {
      market.lots == start.lots and market.purses == start.purses and market.signal == start.signal
    } else {
      market.owns(:you, plate) == (start.heights[plate] > level) and every player: Player {
        market.coins(player) == coins_after_tide(start, level, player)
      }
    }

    if market.end_turn(whim) is not none {
      prove every player: Player {
        market.coins(player) == coins_after_tide(start, level, player)
      } by {
        income_after_dive(start.lots, market.lots, start.heights, level, player)
      }
    }

    if market.is_over() or market.mover() == :you { break }
    if market.owns(:you, plate) { most = max(most, market.coins(market.mover())) }
  }

  proof less_is_left_by_a_deeper_dive(start.lots, start.heights, start.least_flood_level(), level)
  price = guard_price(start, plate)
  most < price and (whim.goes_deeper or most == price - 1)
}
