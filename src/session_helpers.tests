// For tests that play as a person does: ways to type at a session, and to read what it prints.
import ./helpers { careful_plan }
import ./market { Action, Market, Player }
import ./pricing { Asking }
import ./reports { status }
import ./session { Session }
import ./shell { name_of }
import ./threats
import ./valuation { Outlook }

pub fn after_lines(seed: Int, lines: [Text]) -> Session {
  var session = Session(seed)
  for line in lines { _ = session.respond(line) }
  session
}

// A game in which the player has only typed `end`, this many times.
pub fn after_ends(seed: Int, count: Int) -> Session {
  var session = Session(seed)
  for _ in 0..count { _ = session.respond("end") }
  session
}

pub fn typed(action: Action) -> Text { "{action.verb.name} {name_of(action.plate)} {action.price}" }

pub table word_for(asking: Asking) -> Text {
  :exactly(price) => "{price}"
  :guard          => "guard"
  :share(percent) => "{percent}%"
}

// Types the careful player's actions, a line for each, and returns the replies.
pub fn play_carefully(edit session: Session) -> List<Text> {
  careful_plan(session.market()).map(action => session.respond(typed(action)))
}

// The careful player's next action, or a blank line if they have none.
pub fn careful_line(market: Market) -> Text {
  careful_plan(market).first().map(action => typed(action)) else ""
}

// The reply to a line, without the status that ends it.
pub fn outcome_of(edit session: Session, line: Str) -> Text {
  (outcome, _) = session.respond(line).cut_text("\n{status(session.market())}")
  outcome
}

// The words of each row of a table, without its heading.
pub fn rows(table_text: Str) -> List<List<Text>> {
  table_text.lines()[1..].map(line => line.words().map(word => "{word}"))
}

pub fn number(cell: Str) -> Int { cell.to_int() else panic("the cell has a number") }

// A row of the table of lots, as it's printed.
pub data LotRow {
  name: Text,
  height: Text,
  owner: Text,
  building: Text,
  rent: Text,
  flood: Text,
  price: Text,
  guard: Text,
  worth: Text,
}

pub fn lot_rows(edit session: Session) -> List<LotRow> {
  rows(session.respond("lots")).map(cells => {
    [name, height, owner, building, rent, flood, price, guard, worth, _if_you_build] =
      cells else panic("a row has ten cells")
    LotRow { name, height, owner, building, rent, flood, price, guard, worth }
  })
}

pub fn your_rows(edit session: Session) -> List<LotRow> {
  lot_rows(edit session).filter(row => row.owner == "You")
}

fn row_of(edit session: Session, name: Str) -> LotRow {
  lots = lot_rows(edit session)
  lots.first_where(row => row.name == name) else panic("the lot is listed")
}

pub fn prices_of(edit session: Session, name: Str) -> Text {
  row = row_of(edit session, name)
  "{row.price}, guard {row.guard}"
}

pub fn deed_of(edit session: Session, name: Str) -> Text {
  row = row_of(edit session, name)
  "{row.owner} {row.building} {row.price}"
}

// The rows of the table in `threats`.
pub fn reach_rows(edit session: Session) -> Text {
  rows(session.respond("threats"))[1..4].map(row => row.join(" ")).join(", ")
}

// The lines of `threats` that follow its table.
pub fn who_can_afford(edit session: Session) -> Text {
  session.respond("threats").lines()[5..].join("\n")
}

// Checks `sales`, `lots` and `fortunes` against the market.
pub fn expect_true_tables(edit session: Session) {
  market = copy session.market()
  expect rows(session.respond("sales")).map(row => row.join(" ")) == market.sales.map(sale => {
    "{sale.tide} {name_of(sale.plate)} {sale.seller?.title else "harbor"} {sale.buyer.title} {sale.price}"
  })

  lots = lot_rows(edit session)
  expect lots.size == market.lots.count(lot => lot is not none)
  for row in lots {
    plate = shell.plate_named(row.name) else panic("a row names a plate")
    lot = market.lots[plate] else panic("only dry plates are listed")
    expect row.height == "{market.heights[plate]}"
    expect row.owner == (lot.owner?.title else "harbor")
    expect row.building == ["-", "hut", "inn"][Int(lot.building)]
    expect row.rent == if lot.owner is none { "-" } else { "{market.rent(plate)}" }
    expect row.price == "{lot.price}"
    expect row.guard == if lot.owner == :you { "{threats.guard_price(market, plate)}" } else { "-" }
    expect row.worth == "{Outlook {}.worth(market, :you, plate, lot.building)}"
  }

  fortunes = rows(session.respond("fortunes")).map(row => "{row[0]} {row[2]} {row[4]}")
  for player in Player.all {
    expect fortunes.has("{player.title} {market.coins(player)} {market.fortune(player)}")
  }
}
