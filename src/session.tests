import ./game { Game }
import ./helpers { careful_plan }
import ./market { Action, Verb }
import ./pricing { Asking }
import ./session_helpers {
  LotRow, after_ends, careful_line, expect_true_tables, number, outcome_of, play_carefully,
  prices_of, reach_rows, typed, who_can_afford, word_for, your_rows,
}
import ./shell { Plate, name_of }
import ./shell_map
import ./threats

pub fn game_of(session: Session) -> Game { session.history.game }

// The careful moves keep the player in the game, since most generated ones are refused.
test "a typed game is played as typed, and shown as it is" (seed: u32, stray_moves: [Action?; 12]) {
  var session = Session(seed), game = Game(seed)
  for stray_move in stray_moves {
    var actions = careful_plan(game.market)
    if stray_move is some(action) { actions.push(action) }
    for action in actions {
      reply = session.respond(typed(action))
      move = game.act(action) catch _ { continue }
      expect reply.starts_with("{narration.narrate([:acted(move)])}\n")
    }

    news = session.respond("end")
    expect news.starts_with("{narration.narrate(game.end_turn())}\n")
    expect game_of(session) == game
    market = game.market
    if session.is_over() {
      expect news.contains(shell_map.draw(market))
      expect news.ends_with("{reports.fortunes(market)}\n{reports.verdict(market)}")
    } else {
      [you, moss, vera, gull] = market.purses
      expect news.contains(
        "{reports.your_lots(market)}\n{reports.next_moves(market)}\nCoins: You {you}, Moss {moss}, Vera {vera}, Gull {gull}\n"
      )
      expect news.contains("coins {you}, rent {market.income(:you)}, tax {market.tax(:you)}.")
      expect_true_tables(edit session)
    }
  }

  expect session.is_over()
}

test "leaving early shows the fortunes" {
  var session = Session(1)
  _ = session.respond("buy D2 30")
  expect session.respond("quit")
    == "You swim for shore in tide 1.\n{reports.fortunes(session.market())}"
  expect session.is_over()
}

test "a reach counts only the turns before the player's next, and follows each deal" {
  var session = Session(1)
  _ = session.respond("buy D2 40")
  expect session.respond("end").contains("\nNext: tide ends, Vera, Gull, you.\n")
  expect prices_of(edit session, "D2") == "40, guard 21"
  expect prices_of(edit session, "C1") == "27, guard -"
  expect session.respond("threats") == """
    Next: tide ends, Vera, Gull, you.
    Rival  Coins  Tax  Rent  Reach
    Moss      15    6     9      -
    Vera      15    6     9     18
    Gull      16    6    10     20
    No lot of yours is in reach.
    """

  _ = session.respond("post D2 19")
  expect who_can_afford(edit session) == "Gull can afford D2."

  // A guard price counts the seller's new coins and lost lot, and no other price follows it.
  expect outcome_of(edit session, "buy C1 guard")
    == "You bought C1 from Vera for 27, and posted it at 43"
  expect reach_rows(edit session) == "Moss 15 6 9 -, Vera 42 3 3 42, Gull 16 6 10 20"
  expect prices_of(edit session, "D2") == "19, guard 43"
  expect who_can_afford(edit session) == "Vera can afford D2.\nGull can afford D2."
}

test "in the last tide, only the coins of Moss and Vera count, and a debtor can afford nothing" {
  var session = after_ends(365, 11)
  _ = session.respond("buy C1 0")
  expect session.respond("threats") == """
    Next: Moss, Vera, game ends.
    Rival  Coins  Tax  Rent  Reach
    Moss      87   37    90     87
    Vera      -1    0     0     -1
    Gull      30   57   141      -
    Moss can afford C1.
    """
  expect prices_of(edit session, "C1") == "0, guard 88"
}

test "all stands for each of the player's lots, and mixes with named ones" {
  var session = Session(1)
  expect outcome_of(edit session, "post all 5") == "You have no land."
  expect outcome_of(edit session, "post all 5 D2 5") == "You have no land.\nD2 isn't yours."
  expect outcome_of(edit session, "buy D2 guard C2 70%") == """
    You bought D2 from the harbor for 24, and posted it at 61
    You bought C2 from the harbor for 24, and posted it at 29
    """
  expect who_can_afford(edit session)
    == "Moss can afford C2.\nVera can afford C2.\nGull can afford C2."
  expect outcome_of(edit session, "post all 70% D2 33")
    == "You posted C2 at 29\nYou posted D2 at 29\nYou posted D2 at 33"
  expect who_can_afford(edit session)
    == "Moss can afford C2, D2.\nVera can afford C2, D2.\nGull can afford C2, D2."
}

test "a percentage counts the new building, and a bad price spoils its whole line" {
  var session = Session(1)
  _ = session.respond("buy D2 40")
  expect outcome_of(edit session, "build D2 70%")
    == "You built a hut on D2 for 20, and posted it at 35"
  expect session.respond("post D2 {each("101%", "7.5%", "%", "guard C2 -1%")}")
    == "A price is a whole number from 0 to 9999, 0% to 100%, or guard."
  expect session.respond("build all 5")
    == "There's no such lot. Use a name from the map, such as D2."
  expect prices_of(edit session, "D2") == "35, guard 61"
}

test "a high percentage's tax can exceed the rent" {
  var session = Session(1)
  expect session.respond("buy D2 100% C2 100%") == """
    You bought D2 from the harbor for 24, and posted it at 42
    You bought C2 from the harbor for 24, and posted it at 42
    Tide 1: coins 12, rent 8, tax 9. Your move?
    """
}

test "a price or a percentage may begin with zeros" {
  var session = Session(1)
  expect outcome_of(edit session, "buy D2 007").ends_with("and posted it at 7")
  expect outcome_of(edit session, "post D2 070%") == "You posted D2 at 17"
}

test "a lot that's sure to be washed needs no guarding by the tide's last mover" {
  var session = after_ends(1, 5)
  expect outcome_of(edit session, "buy A1 guard G1 guard").count("You bought") == 2
  expect (prices_of(edit session, "A1"), prices_of(edit session, "G1"))
    == ("0, guard 0", "37, guard 37")
  expect who_can_afford(edit session) == "No lot of yours is in reach."
}

test "under a signal, a reach has the rent that the shallowest dive leaves" {
  var session = after_ends(29, 8)
  _ = session.respond("buy C1 guard F3 guard")
  expect (prices_of(edit session, "C1"), prices_of(edit session, "F3"))
    == ("74, guard 74", "56, guard 56")
  expect reach_rows(edit session) == "Moss 52 26 32 58, Vera 55 23 41 73, Gull 43 25 44 62"
  expect threats.rivals.map(rival => session.market().income(rival)) == [72, 49, 58]
  expect who_can_afford(edit session) == "No lot of yours is in reach."
}

test "a guard price is no promise, since one rival can pay another" {
  var session = after_ends(23, 4)
  expect outcome_of(edit session, "buy C3 guard").ends_with("and posted it at 36")
  expect threats.reach(session.market(), :vera) == 35
  news = session.respond("end")
  expect news.contains("Moss bought B1 from Vera for 13,")
  expect news.contains("** Vera bought C3 from you for 36,")
}

test "a guard price allows for what the rest of its line pays a rival" {
  var session = after_ends(1, 1)
  expect session.respond("buy C1 guard D1 guard") == """
    You bought C1 from Vera for 27, and posted it at 68
    You bought D1 from Vera for 25, and posted it at 68
    Tide 2: coins 8, rent 9, tax 14. Your move?
    """
  expect who_can_afford(edit session) == "No lot of yours is in reach."
}

test "a percentage counts a neighbor that's bought later on its line, but not on the next line" {
  var together = Session(1), apart = Session(1)
  expect together.respond("buy D2 70% C2 70% C3 70%") == """
    You bought D2 from the harbor for 24, and posted it at 29
    You bought C2 from the harbor for 24, and posted it at 29
    That costs 24, and you have 12.
    Tide 1: coins 12, rent 8, tax 6. Your move?
    """

  for line in ["buy D2 70%", "buy C2 70%"] { _ = apart.respond(line) }
  expect (prices_of(edit apart, "D2"), prices_of(edit apart, "C2"))
    == ("17, guard 61", "29, guard 61")
}

test "a lot that's built on twice is priced as an inn, and keeps the last price that went ahead" {
  var session = after_ends(1, 4)
  _ = session.respond("buy B1 1")
  expect outcome_of(edit session, "build B1 20% B1 10% B1 5") == """
    You built a hut on B1 for 20, and posted it at 13
    You built an inn on B1 for 30, and posted it at 6
    B1 has an inn, and there's no room for more.
    """
  expect prices_of(edit session, "B1") == "6, guard 26"
}

test "a refusal keeps its place in the line, and gives the coins that the player had then" {
  var session = after_ends(1, 1)
  expect outcome_of(edit session, "buy C3 70% A1 70% D2 70% C1 guard F2 7") == """
    You bought C3 from the harbor for 18, and posted it at 21
    A1 is still underwater.
    You bought D2 from the harbor for 18, and posted it at 21
    That costs 27, and you have 24.
    You bought F2 from the harbor for 18, and posted it at 7
    """
}

// The number for an order, as a player would work it out from the table of lots.
fn number_for(yours: [LotRow], name: Str, asking: Asking) -> Int {
  // If the lot isn't theirs, the deal was refused, and would be at any price.
  row = yours.first_where(row => row.name == name) else return 77
  match asking {
    :exactly(price) => Int(price)
    :guard => number(row.guard)
    :share(percent) => min(number(row.worth) * percent / 100, number(row.guard))
  }
}

// Types `line`, and checks it against typing these lots with numbers, both on a line each and all
// on one. Only the second leaves the same lines to undo.
fn expect_same_by_hand(edit session: Session, line: Str, verb: Verb, lots: [(Text, Asking)]) {
  // The numbers come from trying all of the deals, and then reading `lots`.
  var trial = copy session
  for (name, _) in lots { _ = trial.respond("{verb.name} {name} 77") }
  yours = your_rows(edit trial)

  var apart = copy session, together = copy session
  var numbered = "{verb.name}", outcomes = List<Text>()
  for (name, asking) in lots {
    price = number_for(yours, name, asking)
    outcomes.push(outcome_of(edit apart, "{verb.name} {name} {price}"))
    numbered.add(" {name} {price}")
  }

  _ = together.respond(numbered)
  expect outcome_of(edit session, line)
    == if lots.is_empty() { "You have no land." } else { outcomes.join("\n") }
  expect game_of(session) == game_of(apart)
  expect session == together
}

// Each line has the careful player's deals of one kind, and then a lot that's likely to be refused.
test "guard and a percentage do just what typing their numbers would" (
  seed: u32,
  askings: [Asking; 5],
  stray: Plate,
) {
  var session = Session(seed), count = 0
  while not session.is_over() {
    plan = careful_plan(session.market())
    for verb in Verb.all {
      var line = "{verb.name}", lots = List<(Text, Asking)>()
      for plate in plan.filter(action => action.verb == verb).map(action => action.plate)
          + [stray] {
        asking = askings[count % askings.size]
        count += 1
        line.add(" {name_of(plate)} {word_for(asking)}")
        lots.push((name_of(plate), asking))
      }

      expect_same_by_hand(edit session, line, verb, lots)
    }

    _ = session.respond("end")
  }
}

// With so few lots to pick from, a line often names one twice.
type Pick = Int where 0 <= it < 4

// Cheap lots come first, so that several deals on a line can go ahead.
fn likeliest_lots(market: Market, verb: Verb) -> List<Plate> {
  shell.plates
    .filter(plate => market.lots[plate] is not none)
    .sorted_by(
      plate => (market.owns(:you, plate) == (verb == :buy), market.lots[plate]?.price else 0)
    )
}

test "each price of a line is the one that lots gives once all of its deals are done" (
  seed: u32,
  turns: [[(Pick, Asking); 4]; 12],
) {
  var session = Session(seed)
  for picks in turns {
    // The lines are tried on the side, so that wild prices don't put the player out of the game.
    for verb in Verb.all {
      var aside = copy session
      plates = likeliest_lots(session.market(), verb)
      lots = picks.map(((pick, asking)) => ("{name_of(plates[pick])}", asking))
      pairs = lots.map(((name, asking)) => "{name} {word_for(asking)}")
      expect_same_by_hand(edit aside, "{verb.name} {pairs.join(" ")}", verb, lots)
    }

    _ = session.respond(careful_line(session.market()))
    _ = session.respond("end")
  }
}

test "all does just what naming each lot in the table would" (seed: u32, askings: [Asking; 12]) {
  var session = Session(seed)
  for asking in askings {
    _ = play_carefully(edit session)
    lots = your_rows(edit session)
    named = lots.map(row => (row.name, asking))
    expect_same_by_hand(edit session, "post all {word_for(asking)}", :post, named)
    _ = session.respond("end")
  }
}
