import ./commands { View }
import ./market { Market, Verb }
import ./pricing { Asking }
import ./session { Session }
import ./session_helpers {
  after_ends, after_lines, careful_line, deed_of, outcome_of, prices_of, rows, word_for,
}
import ./shell { Plate, name_of }

const opening_status = "Tide 1: coins 60, rent 0, tax 0. Your move?"

test "a purchase that's taken back was never a sale" {
  var session = Session(1)
  expect session.respond("undo") == "There's nothing to undo.\n{opening_status}"
  _ = session.respond("buy C1 40")
  expect session.respond("undo") == "You took back buying C1.\n{opening_status}"
  expect deed_of(edit session, "C1") == "harbor - 24"
  expect session.respond("sales") == "Nothing has been sold yet."
}

test "each undo takes back the line before" {
  var session = Session(1)
  for line in ["buy D2 40", "build D2 70%", "post D2 9"] { _ = session.respond(line) }
  expect outcome_of(edit session, "undo") == "You took back posting D2."
  expect (deed_of(edit session, "D2"), session.market().coins(:you)) == ("You hut 35", 16)
  expect outcome_of(edit session, "undo") == "You took back building on D2."
  expect (deed_of(edit session, "D2"), session.market().coins(:you)) == ("You - 40", 36)
  expect outcome_of(edit session, "undo") == "You took back buying D2."
  expect outcome_of(edit session, "undo") == "There's nothing to undo."
}

test "undo takes back a whole line, latest first, and says nothing of what was refused" {
  var session = Session(1)
  for line in ["buy D2 40 C2 30 C3 30", "post all 70% D2 5"] { _ = session.respond(line) }
  expect session.respond("undo") == """
    You took back posting D2.
    You took back posting D2.
    You took back posting C2.
    Tide 1: coins 12, rent 8, tax 7. Your move?
    """
  expect (deed_of(edit session, "C2"), deed_of(edit session, "D2")) == ("You - 30", "You - 40")
  expect outcome_of(edit session, "undo") == "You took back buying C2.\nYou took back buying D2."
}

test "undo passes over the lines that didn't go ahead, but not a post of the same price" {
  var session = Session(1)
  for line in ["buy D2 40", "post D2 40", "lots", "", "post D2 101%", "buy A1 5"] {
    _ = session.respond(line)
  }

  expect session.respond("undo 2") == "That isn't a command. Type help for the list."
  expect outcome_of(edit session, "undo") == "You took back posting D2."
  expect deed_of(edit session, "D2") == "You - 40"
  expect outcome_of(edit session, "UNDO") == "You took back buying D2."
}

test "a line that was refused isn't tried again when the one before it is taken back" {
  var session = after_ends(0, 7)
  expect outcome_of(edit session, careful_line(session.market())).starts_with("You bought")
  expect outcome_of(edit session, "buy C2 guard C2 guard C2 guard").count("That costs 45,") == 3
  _ = session.respond("undo")
  expect session == after_ends(0, 7)
  expect outcome_of(edit session, "buy C2 guard")
    == "You bought C2 from Vera for 45, and posted it at 68"
}

test "a rival returns the coins, and has the lot again at the old price" {
  var session = Session(1)
  for line in ["buy D2 40", "end", "buy C1 guard"] { _ = session.respond(line) }
  expect session.respond("undo")
    == "You took back buying C1.\nTide 2: coins 35, rent 3, tax 4. Your move?"
  expect (deed_of(edit session, "C1"), session.market().coins(:vera)) == ("Vera - 27", 15)
  expect prices_of(edit session, "D2") == "40, guard 21"
  expect rows(session.respond("sales")).size == 7
}

test "a purchase that's taken back in the last tide leaves no mark on the ending" {
  var session = after_ends(365, 11), idle = after_ends(365, 11)
  _ = session.respond("buy C1 0")
  expect outcome_of(edit session, "undo") == "You took back buying C1."
  expect session.respond("end") == idle.respond("end")
}

test "undo takes back neither an end nor a line from before it" {
  var session = after_ends(1, each(0..11))
  expect outcome_of(edit session, "buy D2 1").starts_with("You bought D2")
  _ = session.respond("end")
  before = copy session
  expect outcome_of(edit session, "undo") == "There's nothing to undo."
  expect session == before
}

// A kind of line to type. A careful one has the careful player's next action.
type Keying =
  | undo
  | careful
  | orders(Verb, [(Plate, Asking); 3])
  | post_all(Asking)
  | look(View)
  | blank
  | typo

fn line_for(keying: Keying, market: Market) -> Text {
  match keying {
    :undo => "undo"
    :careful => careful_line(market)
    :orders(verb, lots) => {
      pairs = lots.map(((plate, asking)) => "{name_of(plate)} {word_for(asking)}")
      "{verb.name} {pairs.join(" ")}"
    }
    :post_all(asking) => "post all {word_for(asking)}"
    :look(view) => view.name
    :blank => ""
    :typo => "post all 5 Z9 5"
  }
}

// What `undo` should say of the actions that a reply announced.
fn retractions(reply: Str) -> List<Text> {
  reply.lines().reversed().filter_map(line => match line.words().list() {
    ["You", "bought", lot, ..] => some("You took back buying {lot}.")
    ["You", "built", _, _, "on", lot, ..] => some("You took back building on {lot}.")
    ["You", "posted", lot, ..] => some("You took back posting {lot}.")
    else => none
  })
}

// The model strikes out the line and those that were passed over to reach it, and plays the rest
// again from the start.
test "after undo, the game is as if the line had never been typed" (
  seed: u32,
  turns: [[Keying; 8]; 12],
) {
  var session = Session(seed), kept = List<Text>()
  for keyings in turns {
    var went_ahead = List<(Int, Text)>()
    for keying in keyings {
      line = line_for(keying, session.market())
      reply = outcome_of(edit session, line)
      if keying != :undo {
        expected = retractions(reply)
        if not expected.is_empty() { went_ahead.push((kept.size, expected.join("\n"))) }
        kept.push(line)
      } else {
        if went_ahead.pop() is some((at, expected)) {
          expect reply == expected
          kept.truncate(at)
        } else {
          expect reply == "There's nothing to undo."
        }

        expect session == after_lines(seed, kept)
      }
    }

    _ = session.respond("end")
    kept.push("end")
  }
}
