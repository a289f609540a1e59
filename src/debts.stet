// Whether the player is headed for debt, from the public market alone.
import ./market { Market }

pub type Standing = safe | could_owe(Int)

pub fn standing(market: Market) -> Standing {
  left = market.coins(:you) - market.tax(:you) + market.worst_income(:you)
  if left < 0 and not market.holdings(:you).is_empty() { :could_owe(-left) } else { :safe }
}
