import ./game { Game }
import ./helpers { careful_plan }
import ./market { Action }
import ./session_helpers { expect_true_tables, typed }
import ./shell_map

const readme: [u8] = embed "../README.md"

pub fn game_of(session: Session) -> Game { session.history.game }

// The careful moves keep the player in the game, since most generated ones are refused.
test "a typed game is played as typed, and shown as it is" (seed: u32, stray_moves: [Action?; 12]) {
  var session = Session(seed), game = Game(seed)
  for stray_move in stray_moves {
    var actions = careful_plan(game.market)
    if stray_move is some(action) { actions.push(action) }
    for action in actions {
      reply = session.respond(typed(action))
      move = game.act(action) catch _ { continue }
      expect reply.starts_with("{narration.narrate([:acted(move)])}\n")
    }

    news = session.respond("end")
    expect news.starts_with("{narration.narrate(game.end_turn())}\n")
    expect game_of(session) == game
    market = game.market
    if session.is_over() {
      expect news.contains(shell_map.draw(market))
      expect news.ends_with("{reports.fortunes(market)}\n{reports.verdict(market)}")
    } else {
      [you, moss, vera, gull] = market.purses
      expect news.contains(
        "{reports.your_lots(market)}\n{reports.next_moves(market)}\nCoins: You {you}, Moss {moss}, Vera {vera}, Gull {gull}\n"
      )
      expect news.contains("coins {you}, rent {market.income(:you)}, tax {market.tax(:you)}.")
      expect_true_tables(edit session)
    }
  }

  expect session.is_over()
}

test "leaving early shows the fortunes" {
  var session = Session(1)
  _ = session.respond("buy D2 30")
  expect session.respond("quit")
    == "You swim for shore in tide 1.\n{reports.fortunes(session.market())}"
  expect session.is_over()
}

test "the turn in README.md plays as it's shown" {
  var session = Session(1)
  page = readme.utf8_lossy().replace("\n    ", "\n")
  (_, some(rest)) = page.cut_text("\n> ") else panic("README.md shows a turn")
  (turn, _) = rest.cut_text("\n\n")
  for exchange in turn.split_text("\n> ") {
    (line, some(reply)) = exchange.cut('\n') else panic("each line has a reply")
    expect session.respond(line).starts_with(reply)
  }

  expect session.market().tide() == 2
}
