import ./helpers { careful_plan }
import ./market { Verb }
import ./session { Session, game_of }
import ./session_helpers {
  LotRow, careful_line, number, outcome_of, play_carefully, prices_of, word_for, your_rows,
}
import ./shell { name_of }

test "a percentage counts the new building, and a bad price spoils its whole line" {
  var session = Session(1)
  _ = session.respond("buy D2 40")
  expect outcome_of(edit session, "build D2 70%")
    == "You built a hut on D2 for 20, and posted it at 35"
  expect session.respond("post D2 {each("101%", "7.5%", "%", "guard C2 -1%")}")
    == "A price is a whole number from 0 to 9999, 0% to 100%, or guard."
  expect session.respond("build all 5")
    == "There's no such lot. Use a name from the map, such as D2."
  expect prices_of(edit session, "D2") == "35, guard 61"
}

test "a high percentage's tax can exceed the rent" {
  var session = Session(1)
  expect session.respond("buy D2 100% C2 100%") == """
    You bought D2 from the harbor for 24, and posted it at 42
    You bought C2 from the harbor for 24, and posted it at 42
    Tide 1: coins 12, rent 8, tax 9. Your move?
    """
}

test "a price or a percentage may begin with zeros" {
  var session = Session(1)
  expect outcome_of(edit session, "buy D2 007").ends_with("and posted it at 7")
  expect outcome_of(edit session, "post D2 070%") == "You posted D2 at 17"
}

// The number for an order, as a player would work it out from the table of lots.
fn number_for(yours: [LotRow], name: Str, asking: Asking) -> Int {
  // If the lot isn't theirs, the deal was refused, and would be at any price.
  row = yours.first_where(row => row.name == name) else return 77
  match asking {
    :exactly(price) => Int(price)
    :guard => number(row.guard)
    :share(percent) => min(number(row.worth) * percent / 100, number(row.guard))
  }
}

// Types `line`, and checks it against typing these lots with numbers, both on a line each and all
// on one. Only the second leaves the same lines to undo.
fn expect_same_by_hand(edit session: Session, line: Str, verb: Verb, lots: [(Text, Asking)]) {
  // The numbers come from trying all of the deals, and then reading `lots`.
  var trial = copy session
  for (name, _) in lots { _ = trial.respond("{verb.name} {name} 77") }
  yours = your_rows(edit trial)

  var apart = copy session, together = copy session
  var numbered = "{verb.name}", outcomes = List<Text>()
  for (name, asking) in lots {
    price = number_for(yours, name, asking)
    outcomes.push(outcome_of(edit apart, "{verb.name} {name} {price}"))
    numbered.add(" {name} {price}")
  }

  _ = together.respond(numbered)
  expect outcome_of(edit session, line)
    == if lots.is_empty() { "You have no land." } else { outcomes.join("\n") }
  expect game_of(session) == game_of(apart)
  expect session == together
}

// Each line has the careful player's deals of one kind, and then a lot that's likely to be refused.
test "guard and a percentage do just what typing their numbers would" (
  seed: u32,
  askings: [Asking; 5],
  stray: Plate,
) {
  var session = Session(seed), count = 0
  while not session.is_over() {
    plan = careful_plan(session.market())
    for verb in Verb.all {
      var line = "{verb.name}", lots = List<(Text, Asking)>()
      for plate in plan.filter(action => action.verb == verb).map(action => action.plate)
          + [stray] {
        asking = askings[count % askings.size]
        count += 1
        line.add(" {name_of(plate)} {word_for(asking)}")
        lots.push((name_of(plate), asking))
      }

      expect_same_by_hand(edit session, line, verb, lots)
    }

    _ = session.respond("end")
  }
}

// With so few lots to pick from, a line often names one twice.
type Pick = Int where 0 <= it < 4

// Cheap lots come first, so that several deals on a line can go ahead.
fn likeliest_lots(market: Market, verb: Verb) -> List<Plate> {
  shell.plates
    .filter(plate => market.lots[plate] is not none)
    .sorted_by(
      plate => (market.owns(:you, plate) == (verb == :buy), market.lots[plate]?.price else 0)
    )
}

test "each price of a line is the one that lots gives once all of its deals are done" (
  seed: u32,
  turns: [[(Pick, Asking); 4]; 12],
) {
  var session = Session(seed)
  for picks in turns {
    // The lines are tried on the side, so that wild prices don't put the player out of the game.
    for verb in Verb.all {
      var aside = copy session
      plates = likeliest_lots(session.market(), verb)
      lots = picks.map(((pick, asking)) => ("{name_of(plates[pick])}", asking))
      pairs = lots.map(((name, asking)) => "{name} {word_for(asking)}")
      expect_same_by_hand(edit aside, "{verb.name} {pairs.join(" ")}", verb, lots)
    }

    _ = session.respond(careful_line(session.market()))
    _ = session.respond("end")
  }
}

test "all does just what naming each lot in the table would" (seed: u32, askings: [Asking; 12]) {
  var session = Session(seed)
  for asking in askings {
    _ = play_carefully(edit session)
    lots = your_rows(edit session)
    named = lots.map(row => (row.name, asking))
    expect_same_by_hand(edit session, "post all {word_for(asking)}", :post, named)
    _ = session.respond("end")
  }
}
