// Who moves before the player does again, from the public market alone.
import ./market { Market, Player, mover_at, player_count, tide_count }

// The rivals who have a turn before the player's next, in order.
pub data Lineup { this_tide: List<Player> = [], next_tide: List<Player> = [] }

pub fn lineup(market: Market) -> Lineup {
  require not market.is_over(), market.mover() == :you

  var ahead = Lineup {}
  for turn in market.turn + 1..tide_count * player_count {
    mover = mover_at(turn)
    if mover == :you { break }
    if turn < market.tide() * player_count {
      ahead.this_tide.push(mover)
    } else {
      ahead.next_tide.push(mover)
    }
  }

  ahead
}
