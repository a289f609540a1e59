// The tables that the player can ask for.
import unicode
import ./market { Market, Player }

pub fn fortunes(market: Market) -> Text {
  var rows: List<List<Text>> = [["", "Lots", "Coins", "Land", "Fortune"]]
  for player in Player.all.sorted_by(player => -market.fortune(player)) {
    rows.push([
      player.title,
      "{market.holdings(player).size}",
      "{market.coins(player)}",
      "{market.appraisal(player)}",
      "{market.fortune(player)}",
    ])
  }

  unicode.format_table(rows, [:left, :right, :right, :right, :right]).trim_end()
}

pub fn verdict(market: Market) -> Text {
  winners = Player.all.filter(
    player => Player.all.all(other => market.fortune(other) <= market.fortune(player))
  )
  match winners {
    [:you] => "You win!"
    [rival] => "{rival.title} wins."
    else => "{winners.map(winner => winner.title).join(" and ")} share the win."
  }
}
