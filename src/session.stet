// The conversation with the player: a line comes in, and some lines go out. The words are all
// in src/screens.stet and the modules that it names.
import ./commands { Order }
import ./dealing { is_priced_as_ordered }
import ./game { Game }
import ./market { Action }
import ./narration { narrate }
import ./reports { status }
import ./rulebook { is_same_turn }
import ./screens

// A line that went ahead: the game as it was, and those of the line's actions that weren't refused.
type PlayedLine { before: Game, actions: List<Action> }

pub type Session { game: Game, undoable: List<PlayedLine> = [], has_quit: Bool = false }
  // No undo can go back to before the turtle moved or signaled, or cancel a rival's purchase.
  claim every played in @undoable { is_same_turn(played.before.market, @game.market) }

// Whether there's just one more line to undo than in `earlier`, and it leads back to that game.
spec fn Session.is_one_line_after(self, earlier: Session) -> Bool {
  @undoable.last() is some(latest)
    and latest.before == earlier.game
    and @undoable == earlier.undoable + [latest]
}

pub fn Session.new(seed: Int) -> Session { Session { game: Game(seed) } }

pub fn Session.is_over(self) -> Bool { @has_quit or @game.market.is_over() }

pub fn Session.greeting(self) -> Text { screens.greeting(@game.market) }

pub fn Session.respond(edit self, line: Str) -> Text {
  require not @is_over()

  // The player's turn lasts until they type `end`, and their next is in the very next tide.
  claim if commands.parse(line) returns :end_turn {
    @game.market.tide() == old @game.market.tide() + 1
  } else {
    @game.market.turn == old @game.market.turn
  }

  // A mistyped line does nothing, and nor does a blank one or a look at the game.
  claim if commands.parse(line) fails _ { self == old self }
  claim if commands.parse(line) returns :nothing | :show(_) { self == old self }

  // A look at the game is made from the public market alone.
  claim if commands.parse(line) returns :show(view) { result == screens.show(@game.market, view) }

  // Any other reply that asks for a move ends with the status of the market as it now is. So what
  // it says of debt is never stale, and uses no secret.
  claim if commands.parse(line) returns :act(_) | :undo | :end_turn | :nothing {
    @is_over() or result.ends_with(status(@game.market))
  }

  // A line of actions either changes nothing, or is the next to be undone.
  claim if commands.parse(line) returns :act(_) { self == old self or @is_one_line_after(old self) }

  // It leaves no stale price, and changes no lot that it didn't name.
  claim if commands.parse(line) returns :act(orders) {
    is_priced_as_ordered(old @game.market, orders, @game.market)
  }

  // `undo` goes back to the game before the latest such line, if there's been one since `end`.
  claim if commands.parse(line) returns :undo {
    if (old @undoable).is_empty() { self == old self } else { (old self).is_one_line_after(self) }
  }

  claim if commands.parse(line) returns :end_turn { @undoable.is_empty() }

  command = commands.parse(line) catch mistake { return narration.explain_mistake(mistake) }
  match command {
    :act(orders) => @act(orders)
    :undo => @undo()
    :show(view) => screens.show(@game.market, view)
    :end_turn => @end_turn()
    :quit => @quit()
    :nothing => status(@game.market)
  }
}

fn Session.act(edit self, orders: [Order]) -> Text {
  // A line can be undone exactly if some part of it went ahead, even one that changed nothing.
  claim if Game.act returned _ { @is_one_line_after(old self) } else { self == old self }
  claim is_priced_as_ordered(old @game.market, orders, @game.market)

  before = @game
  attempts = dealing.carry_out(edit @game, orders)
  actions = attempts.filter_map(attempt => attempt.action())
  if not actions.is_empty() { @undoable.push(PlayedLine { before, actions }) }
  narration.describe_attempts(attempts) + status(@game.market)
}

fn Session.undo(edit self) -> Text {
  var actions = List<Action>()
  if @undoable.pop() is some(latest) {
    @game = latest.before
    actions = latest.actions
  }

  narration.describe_undo(actions) + status(@game.market)
}

// Plays a line of actions, and undoes it unless it did nothing. Nothing calls this.
pub fn undo_leaves_no_trace(edit session: Session, orders: [Order]) {
  // Replies are made from the session alone, so all later ones are as if the line wasn't typed.
  claim identical(session, old session)

  before = copy session
  _ = session.act(orders)
  if session != before { _ = session.undo() }
}

fn Session.end_turn(edit self) -> Text {
  // Going back from here would let the player act on what the rivals and the turtle did next.
  @undoable.clear()
  news = narrate(@game.end_turn())
  market = @game.market
  "{news}\n{if market.is_over() { screens.ending(market) } else { screens.your_turn(market) }}"
}

pub fn Session.quit(edit self) -> Text {
  @has_quit = true
  screens.farewell(@game.market)
}
