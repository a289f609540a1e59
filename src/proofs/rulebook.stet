// What follows from the rules, for other modules' proofs to cite.
part of rulebook

// `income_above` is the rent that's due on what a dive to that level leaves.
pub proof fn income_after_dive(
  before: Lots,
  after: Lots,
  heights: Heights,
  level: Int,
  player: Player,
) {
  require every plate: Plate {
    if before[plate]?.owner == player and heights[plate] > level {
      after[plate] == before[plate]
    } else {
      after[plate]?.owner != player
    }
  }

  claim income_due(after, heights, player) == income_above(before, heights, level, player)

  filter_sum(
    shell.plates,
    plate => after[plate]?.owner == player,
    plate => rent_due(after, heights, plate),
  )
  sum_same(
    shell.plates,
    plate => rent_above(before, heights, level, player, plate),
    plate => if after[plate]?.owner == player { rent_due(after, heights, plate) } else { 0 },
  )
}

pub proof fn less_is_left_by_a_deeper_dive(lots: Lots, heights: Heights, shallow: Int, deep: Int) {
  require shallow <= deep

  claim every player: Player {
    income_above(lots, heights, deep, player) <= income_above(lots, heights, shallow, player)
  }
}

// What a tide leaves a rival doesn't depend on the prices or buildings on the player's lots.
pub proof fn rivals_coins_ignore_players_lots(a: Market, b: Market, level: Int) {
  require a.purses == b.purses, a.heights == b.heights
  require every plate: Plate {
    a.lots[plate] == b.lots[plate] or (a.owns(:you, plate) and b.owns(:you, plate))
  }

  claim every rival: Player {
    rival == :you or coins_after_tide(a, level, rival) == coins_after_tide(b, level, rival)
  }

  prove every rival: Player {
    rival == :you
      or (a.tax(rival) == b.tax(rival)
        and income_above(a.lots, a.heights, level, rival)
          == income_above(b.lots, a.heights, level, rival))
  } by {
    if rival != :you {
      prove every plate: Plate {
        rent_above(a.lots, a.heights, level, rival, plate)
          == rent_above(b.lots, a.heights, level, rival, plate)
      } by {
        count_same(
          shell.neighbors[plate],
          other => a.lots[other]?.owner == rival and a.heights[other] > level,
          other => b.lots[other]?.owner == rival and a.heights[other] > level,
        )
      }
    }
  }
}
