// The game as it stands, and the lines of this turn that `undo` can take back.
import ./commands { Order }
import ./dealing { Attempt, is_priced_as_ordered }
import ./game { Game }
import ./market { Action }
import ./rulebook { is_same_turn }
import ./turns { Event }

// A line that went ahead: the game as it was, and those of the line's actions that weren't refused.
type PlayedLine { before: Game, actions: List<Action> }

pub type History { pub readonly game: Game, undoable: List<PlayedLine> = [] }
  // No undo can go back to before the turtle moved or signaled, or cancel a rival's purchase.
  claim every played in @undoable { is_same_turn(played.before.market, @game.market) }

pub fn History.new(seed: Int) -> History { History { game: Game(seed) } }

pub fn History.act(edit self, orders: [Order]) -> List<Attempt> {
  // A line can be undone exactly if some part of it went ahead, even one that changed nothing.
  claim if Game.act returned _ { @is_one_line_after(old self) } else { self == old self }
  claim is_priced_as_ordered(old @game.market, orders, @game.market)

  before = @game
  attempts = dealing.carry_out(edit @game, orders)
  actions = attempts.filter_map(attempt => attempt.action())
  if not actions.is_empty() { @undoable.push(PlayedLine { before, actions }) }
  attempts
}

// Returns the actions that it took back, or none if there was nothing to undo.
pub fn History.undo(edit self) -> List<Action>? {
  latest = try @undoable.pop()
  @game = latest.before
  latest.actions
}

pub fn History.end_turn(edit self) -> List<Event> {
  // Going back from here would let the player act on what the rivals and the turtle did next.
  @undoable.clear()
  @game.end_turn()
}

pub spec fn History.can_undo(self) -> Bool { not @undoable.is_empty() }

// Whether there's just one more line to undo than in `earlier`, and it leads back to that game.
pub spec fn History.is_one_line_after(self, earlier: History) -> Bool {
  @undoable.last() is some(latest)
    and latest.before == earlier.game
    and @undoable == earlier.undoable + [latest]
}

// Plays a line of actions, and undoes it unless it did nothing. Nothing calls this.
pub fn undo_leaves_no_trace(edit history: History, orders: [Order]) {
  // Replies are made from the history alone, so all later ones are as if the line wasn't typed.
  claim identical(history, old history)

  before = copy history
  _ = history.act(orders)
  if history != before { _ = history.undo() }
}
