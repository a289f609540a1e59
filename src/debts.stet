// Whether the player is headed for debt, from the public market alone.
import ./market { Action, Market, Whim, flood_level }
import ./rulebook { coins_after_tide, income_after_dive, is_allowed, less_is_left_by_a_deeper_dive }
import ./shell { Plate }

pub type Standing = safe | could_owe(Int) | out

pub fn standing(market: Market) -> Standing {
  // A player who's told that they're out has no move to make.
  claim if result == :out and market.mover() == :you {
    every action: Action { not is_allowed(market, action) }
  }

  coins = market.coins(:you)
  if market.holdings(:you).is_empty() {
    return if coins < 0 { :out } else { :safe }
  }

  left = coins - market.tax(:you) + market.worst_income(:you)
  if left < 0 { :could_owe(-left) } else { :safe }
}

pub type RivalMove = act(Action) | end_turn

// Ends the player's turn, and lets the rivals do anything but buy from them. Nothing calls this.
pub fn no_debt_is_a_surprise(start: Market, moves: [RivalMove], whim: Whim) -> Bool {
  require not start.is_over(), start.mover() == :you

  // If the tide ends, it leaves the player as their standing foretold.
  claim result

  var market = copy start
  for move in [RivalMove.end_turn] + moves {
    invariant leaves_player_alone(start, market)

    match move {
      :act(action) => if market.mover() != :you and not market.owns(:you, action.plate) {
        market.act(action) catch _ {}
      }
      :end_turn => {
        prove market.tax(:you) == start.tax(:you)
        if market.end_turn(whim) is none { continue }
        spec level = flood_level(start.signal, whim.goes_deeper)
        proof income_after_dive(start.lots, market.lots, start.heights, level, :you)
        prove market.coins(:you) == coins_after_tide(start, level, :you)
        proof less_is_left_by_a_deeper_dive(
          start.lots,
          start.heights,
          level,
          flood_level(start.signal, true),
        )
        proof landless_purse_stands(start, level)
        is_worst_case = whim.goes_deeper or start.signal == :rise
        return is_foretold(standing(start), market.coins(:you), is_worst_case)
      }
    }
  }

  true
}

spec fn leaves_player_alone(start: Market, now: Market) -> Bool {
  now.heights == start.heights
    and now.signal == start.signal
    and now.coins(:you) == start.coins(:you)
    and every plate: Plate {
      now.lots[plate] == start.lots[plate] or not (now.owns(:you, plate) or start.owns(:you, plate))
    }
}

// A warning's figure is exact unless a dive was shallower than it might have been.
fn is_foretold(told: Standing, coins: Int, was_worst_case: Bool) -> Bool {
  match told {
    :safe => coins >= 0
    :could_owe(debt) => debt > 0 and if was_worst_case { coins == -debt } else { coins >= -debt }
    :out => coins < 0
  }
}

proof fn landless_purse_stands(market: Market, level: Int) {
  claim if market.holdings(:you).is_empty() {
    coins_after_tide(market, level, :you) == market.coins(:you)
  }

  if market.holdings(:you).is_empty() {
    prove every plate: Plate { not market.owns(:you, plate) }
    prove market.tax(:you) == 0
  }
}
