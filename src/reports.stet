// Puts how things stand into words: the status line, what it says of debt, and the tables.
import unicode
import ./debts
import ./layout { list_in_words, wrap }
import ./market { Market, Player, tide_count }
import ./shell { Plate }
import ./threats
import ./valuation { Outlook }

// The status line, below any notice of debt.
pub fn status(market: Market) -> Text {
  notice: Text = match debts.standing(market) {
    :safe => ""
    :could_owe(debt) => "Warning: as things stand, you could end this tide {debt} in debt.\n"
    :out => "You have no land and are in debt, so you're out. Type end to watch, or quit.\n"
  }

  dive = if market.signal == :rise { "" } else { " A DIVE IS COMING." }
  "{notice}Tide {market.tide()}: coins {market.coins(:you)}, rent {market.income(:you)}, tax {market.tax(:you)}.{dive} Your move?"
}

pub fn all_lots(market: Market) -> Text {
  lot_table(market, shell.plates.filter(plate => market.lots[plate] is not none))
}

pub fn your_lots(market: Market) -> Text {
  if debts.standing(market) == :out { return "You have no land." }
  holdings = market.holdings(:you)
  if holdings.is_empty() { return "You have no land. Type lots to look for a bargain." }
  lot_table(market, holdings)
}

fn lot_table(market: Market, plates: [Plate]) -> Text {
  var rows: List<List<Text>> = [
    [
      "Lot", "Height", "Owner", "Has", "Rent", "Flood", "Price", "Guard", "Worth to you",
      "If you build",
    ],
  ]
  for plate in plates {
    lot = market.lots[plate] else panic("only dry plates are listed")
    rows.push([
      shell.name_of(plate),
      "{market.heights[plate]}",
      owner_name(lot.owner),
      if lot.building == :bare { "-" } else { lot.building.name },
      if lot.owner is none { "-" } else { "{market.rent(plate)}" },
      "{valuation.flood_percent(market.signal, market.heights[plate])}%",
      "{lot.price}",
      if lot.owner == :you { "{threats.guard_price(market, plate)}" } else { "-" },
      "{Outlook {}.worth(market, :you, plate, lot.building)}",
      lot.building.next().map(next => "{Outlook {}.worth(market, :you, plate, next)}") else "-",
    ])
  }

  unicode.format_table(rows, [
    :left,
    :right,
    :left,
    :left,
    :right,
    :right,
    :right,
    :right,
    :right,
    :right,
  ]).trim_end()
}

fn owner_name(owner: Player?) -> Str { owner?.title else "harbor" }

pub fn next_moves(market: Market) -> Text {
  lineup = threats.lineup(market)
  var steps: List<Str> = lineup.this_tide.map(rival => rival.title)
  if market.tide() == tide_count {
    steps.push("game ends")
  } else {
    steps.push("tide ends")
    for rival in lineup.next_tide { steps.push(rival.title) }
    steps.push("you")
  }

  "Next: {steps.join(", ")}."
}

pub fn all_threats(market: Market) -> Text {
  "{next_moves(market)}\n{reach_table(market)}\n{lots_in_reach(market)}"
}

fn reach_table(market: Market) -> Text {
  var rows: List<List<Text>> = [["Rival", "Coins", "Tax", "Rent", "Reach"]]
  for rival in threats.rivals {
    rows.push([
      rival.title,
      "{market.coins(rival)}",
      "{market.tax(rival)}",
      "{market.best_income(rival)}",
      threats.reach(market, rival).map(coins => "{coins}") else "-",
    ])
  }

  unicode.format_table(rows, [:left, :right, :right, :right, :right]).trim_end()
}

fn lots_in_reach(market: Market) -> Text {
  var lines = List<Text>()
  for rival in threats.rivals {
    names = threats.lots_in_reach(market, rival).map(plate => shell.name_of(plate))
    if not names.is_empty() {
      lines.append(wrap("{rival.title} can afford {names.join(", ")}."))
    }
  }

  if lines.is_empty() { "No lot of yours is in reach." } else { lines.join("\n") }
}

pub fn sales(market: Market) -> Text {
  if market.sales.is_empty() { return "Nothing has been sold yet." }
  var rows: List<List<Text>> = [["Tide", "Lot", "Seller", "Buyer", "Price"]]
  for sale in market.sales {
    rows.push([
      "{sale.tide}",
      shell.name_of(sale.plate),
      owner_name(sale.seller),
      sale.buyer.title,
      "{sale.price}",
    ])
  }

  unicode.format_table(rows, [:right, :left, :left, :left, :right]).trim_end()
}

pub fn fortunes(market: Market) -> Text {
  var rows: List<List<Text>> = [["", "Lots", "Coins", "Land", "Fortune"]]
  for player in Player.all.sorted_by(player => -market.fortune(player)) {
    rows.push([
      player.title,
      "{market.holdings(player).size}",
      "{market.coins(player)}",
      "{market.appraisal(player)}",
      "{market.fortune(player)}",
    ])
  }

  unicode.format_table(rows, [:left, :right, :right, :right, :right]).trim_end()
}

pub fn verdict(market: Market) -> Text {
  match market.winners() {
    [:you] => "You win!"
    [rival] => "{rival.title} wins."
    winners => "{list_in_words(winners.map(winner => winner.title))} share the win."
  }
}
