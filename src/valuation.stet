// Estimates of what a lot is worth, from the public market alone.
import ./market {
  Building, Lot, Lots, Market, Player, Signal, appraisal_factor, first_dive_tide, flood_level,
  ground_rent, owns, rent, tide_count,
}
import ./shell { Height, Plate }

// How much weight someone gives to flood risk and to adjoining lots. The defaults are unbiased.
pub data Outlook { fear: F64 = 1.0, love_of_blocks: F64 = 1.0 }

// The chance that this tide's move washes a lot.
pub fn flood_percent(signal: Signal, height: Height) -> Int {
  50 * [false, true].count(goes_deeper => height <= flood_level(signal, goes_deeper))
}

// The same for a tide with no signal yet. About one in four has a dive.
pub table usual_flood_percent(height: Height) -> Int {
  1 => 25
  2 => 16
  3 => 3
  4 => 0
}

fn Outlook.survival_chance(self, market: Market, height: Height, tide: Int) -> F64 {
  if tide < first_dive_tide { return 1.0 }
  percent = if tide == market.tide() {
    flood_percent(market.signal, height)
  } else {
    usual_flood_percent(height)
  }

  // As a power, fear leaves a certainty certain.
  (1.0 - F64(percent) / 100.0).pow(@fear)
}

// What one coin of rent is worth from now to the final appraisal, if tax is paid on that worth.
fn Outlook.rent_multiple(self, market: Market, height: Height) -> F64 {
  var multiple = F64(appraisal_factor(height))
  for tide in reverse market.tide()..tide_count + 1 {
    multiple = @survival_chance(market, height, tide) * (1.0 + multiple) / 1.1
  }

  multiple
}

// What a player's lots at and around a plate are worth.
fn Outlook.block_worth(self, market: Market, lots: Lots, player: Player, plate: Plate) -> F64 {
  (shell.neighbors[plate] + [plate])
    .filter(near => owns(lots, player, near))
    .sum(
      near => F64(rent(market.heights, lots, near)) * @rent_multiple(market, market.heights[near])
    )
}

// How much better off a player is with this plate and building than without. That includes the rent
// that it adds to their adjoining lots.
pub fn Outlook.worth(
  self,
  market: Market,
  player: Player,
  plate: Plate,
  building: Building,
) -> Int {
  var lots = copy market.lots
  lots[plate] = Lot { owner: player, building }
  with_lot = @block_worth(market, lots, player, plate)
  lots[plate] = none
  gain = with_lot - @block_worth(market, lots, player, plate)

  height = market.heights[plate]
  alone = F64(ground_rent(height) * building.rent_factor) * @rent_multiple(market, height)
  (alone + @love_of_blocks * (gain - alone)).round().to_int() else panic("a worth is finite")
}
