// Whether the player is headed for debt, from the public market alone.
import ./market { Market }

pub type Standing = safe | could_owe(Int) | out

pub fn standing(market: Market) -> Standing {
  coins = market.coins(:you)
  if market.holdings(:you).is_empty() {
    return if coins < 0 { :out } else { :safe }
  }

  left = coins - market.tax(:you) + market.worst_income(:you)
  if left < 0 { :could_owe(-left) } else { :safe }
}
