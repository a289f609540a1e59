import ./game { Game }
import ./helpers { finish_tide, players_wild_turns }
import ./pricing { Percent }
import ./reports { status }
import ./screens
import ./session { Session, game_of }
import ./session_helpers { after_ends, after_lines, expect_true_tables, outcome_of, play_carefully }

const out_notice = "You have no land and are in debt, so you're out. Type end to watch, or quit."

fn debt_warning(debt: Int) -> Text {
  "Warning: as things stand, you could end this tide {debt} in debt."
}

// What a reply says of debt. Its only place is just above the status line.
fn debt_notice_in(reply: Str) -> Text? {
  lines = reply.lines()
  at = try lines.find_where(line => line.contains(" in debt"))
  expect at == lines.size - 2 and lines[at + 1].ends_with("Your move?")
  "{lines[at]}"
}

test "a ruinous price is warned of above each status line, and still goes ahead" {
  var session = Session(1)
  ending = """
    Warning: as things stand, you could end this tide 961 in debt.
    Tide 1: coins 36, rent 3, tax 1000. Your move?
    """
  expect session.respond("buy D2 9999")
    == "You bought D2 from the harbor for 24, and posted it at 9999\n{ending}"
  expect session.respond("") == ending

  screen = session.respond("end")
  lines = screen.lines()
  expect lines[lines.size - 3].starts_with("Coins: You -961,")
  next_ending = "{debt_warning(1958)}\nTide 2: coins -961, rent 3, tax 1000. Your move?"
  expect lines.last_items(2).join("\n") == next_ending
  expect session.respond("undo") == "There's nothing to undo.\n{next_ending}"

  for _ in 2..11 { _ = session.respond("end") }
  expect session.respond("end").contains("\n{debt_warning(11928)}\nTide 12: ")
}

test "a debt of 1 is warned of, even after undo, and breaking even isn't" {
  var session = Session(1)
  ending = "{debt_warning(1)}\nTide 1: coins 36, rent 3, tax 40. Your move?"
  expect session.respond("buy D2 391").ends_with("at 391\n{ending}")
  expect session.respond("post D2 390")
    == "You posted D2 at 390\nTide 1: coins 36, rent 3, tax 39. Your move?"
  expect session.respond("undo") == "You took back posting D2.\n{ending}"
}

test "a warning doesn't count the rent of a lot at risk, even if the dive will spare it" {
  var session = after_ends(29, 8)
  expect session.respond("buy C1 430").ends_with(
    "\n{debt_warning(1)}\nTide 9: coins 42, rent 6, tax 43. A DIVE IS COMING. Your move?"
  )
  expect session.respond("post C1 420")
    == "You posted C1 at 420\nTide 9: coins 42, rent 6, tax 42. A DIVE IS COMING. Your move?"
  expect session.respond("end").contains("\nRent: You 6,")
}

test "a rival's purchase can leave a debt that had no warning" {
  var session = Session(1)
  reply = session.respond("buy D2 200 C2 0")
  expect debt_notice_in(reply) is none
  expect reply.ends_with("\nTide 1: coins 12, rent 8, tax 20. Your move?")

  screen = session.respond("end")
  expect screen.lines().has("** Moss bought C2 from you for 0, and posted it at 42")
  expect screen.ends_with("\n{debt_warning(22)}\nTide 2: coins -5, rent 3, tax 20. Your move?")
}

test "a look at the game or a mistyped line has no warning, and no status line" {
  var session = after_lines(1, ["buy D2 9999"])
  expect session.respond("fortunes") == """
          Lots  Coins  Land  Fortune
    Moss     0     60     0       60
    Vera     0     60     0       60
    Gull     0     60     0       60
    You      1     36    15       51
    """
  expect session.respond("swim") == "That isn't a command. Type help for the list."
}

test "a debtor can post less, and recover" {
  var session = after_lines(1, ["buy D2 391", "end"])
  expect session.respond("post D2 20")
    == "You posted D2 at 20\nTide 2: coins -1, rent 3, tax 2. Your move?"
  expect outcome_of(edit session, "build D2 20") == "That costs 20, and you have -1."

  screen = session.respond("end")
  expect debt_notice_in(screen) is none
  expect screen.ends_with("\nTide 3: coins 0, rent 3, tax 2. Your move?")
}

test "a debtor can't take a free lot" {
  var session = after_lines(1, ["buy D2 9999"])
  for _ in 0..9 { _ = session.respond("end") }
  expect session.respond("buy A1 0") == """
    That costs 0, and you have -8937.
    {debt_warning(9934)}
    Tide 10: coins -8937, rent 3, tax 1000. A DIVE IS COMING. Your move?
    """
}

test "a debtor with no land is told that they're out, and can watch to the end" {
  var session = after_ends(29, 8)
  expect debt_notice_in(session.respond("buy F3 480")) == debt_warning(1)
  for tide in 10..=12 {
    screen = session.respond("end")
    expect screen.contains("\nYou have no land.\n")
    expect not screen.contains("bargain") and not screen.contains("Warning")
    expect screen.contains("\n{out_notice}\nTide {tide}: coins -1, rent 0, tax 0. ")
    if tide == 10 { expect screen.ends_with("tax 0. Your move?") }
    for line in ["", "undo", "buy D2 5", "post all 5"] {
      expect debt_notice_in(session.respond(line)) == out_notice
    }

    expect_true_tables(edit session)
  }

  expect session.respond("end").contains("=== Final fortunes ===")
  expect session.market().coins(:you) == -1
}

test "a player with no land and no coins isn't out" {
  var session = after_ends(29, 8)
  expect debt_notice_in(session.respond("buy F3 470")) is none
  screen = session.respond("end")
  expect screen.contains("\nYou have no land. Type lots to look for a bargain.\n")
  expect screen.ends_with("\nTide 10: coins 0, rent 0, tax 0. Your move?")
  expect debt_notice_in(screen) is none
}

test "nothing is said of a rival who is out" {
  var session = after_ends(365, 10)
  expect debt_notice_in(session.respond("end")) is none
  expect session.market().coins(:vera) == -1 and session.market().holdings(:vera).is_empty()
}

// Whether the player earns anything, or could pay for a lot that was posted at 0.
fn has_a_future(market: Market) -> Bool { market.income(:you) > 0 or market.coins(:you) >= 0 }

// What a reply should say of debt, as found by letting the tide end with the deepest dive.
fn debt_notice_due(market: Market) -> Text? {
  var worst = copy market
  _ = finish_tide(edit worst, goes_deeper: true)
  if worst.coins(:you) >= 0 { return none }
  if has_a_future(market) { debt_warning(-worst.coins(:you)) } else { "{out_notice}" }
}

test "in any position, the player is told of just the debt that the tide could leave" (seed: u32) {
  for market in players_wild_turns(seed) {
    expect debt_notice_in(status(market)) == debt_notice_due(market)
  }
}

test "in any position, only a player who could still buy is told to look for a bargain" (
  seed: u32,
) {
  for market in players_wild_turns(seed) {
    screen = screens.your_turn(market)
    is_landless = market.holdings(:you).is_empty()
    expect screen.contains("bargain") == (is_landless and has_a_future(market))
    expect screen.contains("\nYou have no land.\n") == (not has_a_future(market))
  }
}

// A line whose tax is about the player's coins plus this share of their rent.
fn risky_line(market: Market, share: Percent) -> Text {
  count = market.holdings(:you).size
  tax = market.coins(:you) + market.income(:you) * share / 100
  if count == 0 or tax < 0 { "" } else { "post all {10 * tax / count + 1}" }
}

// Whether `end` would take the player into debt, with no rival buying from them first.
fn would_end_in_debt(game: Game) -> Bool {
  var played = copy game
  for event in played.end_turn() {
    if event is :acted(move) and move.lot.owner == :you { return false }
    if event is :tide_ended(reckoning) {
      return game.market.coins(:you) - reckoning.taxes[0] + reckoning.rents[0] < 0
    }
  }

  panic("a tide ends")
}

test "no tide ends in a debt that the player wasn't told of, unless a rival bought from them" (
  seed: u32,
  shares: [Percent; 12],
) {
  var session = Session(seed)
  for share in shares {
    _ = play_carefully(edit session)

    // The risk is run on the side, so that the player still has land in the next tide.
    var aside = copy session, notice: Text? = none
    for line in [risky_line(session.market(), share), "post all 9999", "undo", ""] {
      notice = debt_notice_in(aside.respond(line))
      expect notice == debt_notice_due(aside.market())
    }

    if would_end_in_debt(game_of(aside)) { expect notice is not none }
    screen = aside.respond("end")
    expect debt_notice_in(screen)
      == if aside.is_over() { none } else { debt_notice_due(aside.market()) }
    _ = session.respond("end")
  }
}
