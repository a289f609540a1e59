// Estimates of what a lot is worth, from the public market alone.
import ./market {
  Building, Market, Player, Signal, appraisal_factor, first_dive_tide, flood_level, ground_rent,
  tide_count,
}
import ./shell { Height, Plate }

// How much weight someone gives to flood risk and to adjoining lots. The defaults are unbiased.
pub data Outlook { fear: F64 = 1.0, love_of_blocks: F64 = 1.0 }

// The chance that this tide's move washes a lot.
pub fn flood_percent(signal: Signal, height: Height) -> Int {
  50 * [false, true].count(goes_deeper => height <= flood_level(signal, goes_deeper))
}

// The same for a tide with no signal yet. About one in four has a dive.
pub table usual_flood_percent(height: Height) -> Int {
  1 => 25
  2 => 16
  3 => 3
  4 => 0
}

fn Outlook.survival_chance(self, market: Market, height: Height, tide: Int) -> F64 {
  if tide < first_dive_tide { return 1.0 }
  percent = if tide == market.tide() {
    flood_percent(market.signal, height)
  } else {
    usual_flood_percent(height)
  }

  // As a power, fear leaves a certainty certain.
  (1.0 - F64(percent) / 100.0).pow(@fear)
}

// What one coin of rent at this height is worth, from now to the final appraisal, if tax is paid on
// that worth. The rent stops when a dive reaches `lowest`.
fn Outlook.rent_multiple(self, market: Market, height: Height, lowest: Height) -> F64 {
  var multiple = F64(appraisal_factor(height))
  for tide in reverse market.tide()..tide_count + 1 {
    multiple = @survival_chance(market, lowest, tide) * (1.0 + multiple) / 1.1
  }

  multiple
}

// How much better off a player is with this plate and building than without. That includes the rent
// that it adds to their adjoining lots.
pub fn Outlook.worth(
  self,
  market: Market,
  player: Player,
  plate: Plate,
  building: Building,
) -> Int {
  height = market.heights[plate]
  factor = F64(building.rent_factor)
  alone = F64(ground_rent(height)) * factor * @rent_multiple(market, height, height)

  var from_block = 0.0
  for neighbor in shell.neighbors[plate] {
    if market.lots[neighbor] is some(lot) and lot.owner == player {
      // Two lots only help each other until the lower one is washed.
      its_height = market.heights[neighbor]
      lowest = min(height, its_height)
      from_block += factor * @rent_multiple(market, height, lowest)
      from_block += F64(lot.building.rent_factor) * @rent_multiple(market, its_height, lowest)
    }
  }

  (alone + @love_of_blocks * from_block).round().to_int() else panic("a worth is finite")
}
