// The conversation with the player: a line comes in, and some lines go out.
import ./commands { Order, View }
import ./dealing { is_priced_as_ordered }
import ./debts
import ./game { Game }
import ./layout
import ./market { Action, Market }
import ./narration { narrate }
import ./reports
import ./rulebook { is_same_turn }
import ./shell_map

const help: [u8] = embed "help.txt"
const rules: [u8] = embed "rules.txt"

// A line that went ahead: the game as it was, and those of the line's actions that weren't refused.
type PlayedLine { before: Game, actions: List<Action> }

pub type Session { game: Game, undoable: List<PlayedLine> = [], has_quit: Bool = false }
  // No undo can go back to before the turtle moved or signaled, or cancel a rival's purchase.
  claim every played in @undoable { is_same_turn(played.before.market, @game.market) }

// Whether there's just one more line to undo than in `earlier`, and it leads back to that game.
spec fn Session.is_one_line_after(self, earlier: Session) -> Bool {
  @undoable.last() is some(latest)
    and latest.before == earlier.game
    and @undoable == earlier.undoable + [latest]
}

pub fn Session.new(seed: Int) -> Session { Session { game: Game(seed) } }

pub fn Session.is_over(self) -> Bool { @has_quit or @game.market.is_over() }

pub fn Session.greeting(self) -> Text {
  market = @game.market
  """
    LOTS ON THE TURTLE
    Name your own price for each lot that you own. You pay a tenth of it in tax each
    tide, and anyone may take the lot at that price. The greatest fortune wins.

    {show(market, :help)}
    {narrate([:tide_began(market.tide(), market.signal)])}
    {turn_screen(market)}
    """
}

pub fn Session.respond(edit self, line: Str) -> Text {
  require not @is_over()

  // The player's turn lasts until they type `end`, and their next is in the very next tide.
  claim if commands.parse(line) returns :end_turn {
    @game.market.tide() == old @game.market.tide() + 1
  } else {
    @game.market.turn == old @game.market.turn
  }

  // A mistyped line does nothing, and nor does a blank one or a look at the game.
  claim if commands.parse(line) fails _ { self == old self }
  claim if commands.parse(line) returns :nothing | :show(_) { self == old self }

  // A look at the game is made from the public market alone.
  claim if commands.parse(line) returns :show(view) { result == show(@game.market, view) }

  // Any other reply that asks for a move ends with the status of the market as it now is. So what
  // it says of debt is never stale, and uses no secret.
  claim if commands.parse(line) returns :act(_) | :undo | :end_turn | :nothing {
    @is_over() or result.ends_with(status(@game.market))
  }

  // A line of actions either changes nothing, or is the next to be undone.
  claim if commands.parse(line) returns :act(_) { self == old self or @is_one_line_after(old self) }

  // It leaves no stale price, and changes no lot that it didn't name.
  claim if commands.parse(line) returns :act(orders) {
    is_priced_as_ordered(old @game.market, orders, @game.market)
  }

  // `undo` goes back to the game before the latest such line, if there's been one since `end`.
  claim if commands.parse(line) returns :undo {
    if (old @undoable).is_empty() { self == old self } else { (old self).is_one_line_after(self) }
  }

  claim if commands.parse(line) returns :end_turn { @undoable.is_empty() }

  command = commands.parse(line) catch mistake { return mistake.message }
  match command {
    :act(orders) => @act(orders)
    :undo => @undo()
    :show(view) => show(@game.market, view)
    :end_turn => @end_turn()
    :quit => @quit()
    :nothing => status(@game.market)
  }
}

fn Session.act(edit self, orders: [Order]) -> Text {
  // A line can be undone exactly if some part of it went ahead, even one that changed nothing.
  claim if Game.act returned _ { @is_one_line_after(old self) } else { self == old self }
  claim is_priced_as_ordered(old @game.market, orders, @game.market)

  before = @game
  attempts = dealing.carry_out(edit @game, orders)
  actions = attempts.filter_map(attempt => attempt.action())
  if not actions.is_empty() { @undoable.push(PlayedLine { before, actions }) }
  narration.describe_attempts(attempts) + status(@game.market)
}

fn Session.undo(edit self) -> Text {
  latest = @undoable.pop() else return "There's nothing to undo.\n{status(@game.market)}"
  @game = latest.before
  lines = latest.actions.reversed().map(action => narration.describe_undoing(action))
  "{lines.join("\n")}\n{status(@game.market)}"
}

// Plays a line of actions, and undoes it unless it did nothing. Nothing calls this.
pub fn undo_leaves_no_trace(edit session: Session, orders: [Order]) {
  // Replies are made from the session alone, so all later ones are as if the line wasn't typed.
  claim identical(session, old session)

  before = copy session
  _ = session.act(orders)
  if session != before { _ = session.undo() }
}

fn Session.end_turn(edit self) -> Text {
  // Going back from here would let the player act on what the rivals and the turtle did next.
  @undoable.clear()
  news = narrate(@game.end_turn())
  market = @game.market
  "{news}\n{if market.is_over() { final_screen(market) } else { turn_screen(market) }}"
}

pub fn Session.quit(edit self) -> Text {
  @has_quit = true
  "You swim for shore in tide {@game.market.tide()}.\n{reports.fortunes(@game.market)}"
}

fn show(market: Market, view: View) -> Text {
  match view {
    :map => "{shell_map.draw(market)}\n{shell_map.legend}"
    :lots => reports.all_lots(market)
    :threats => reports.all_threats(market)
    :sales => reports.sales(market)
    :fortunes => reports.fortunes(market)
    :rules => rules.trim_end().utf8_lossy()
    :help => help.trim_end().utf8_lossy()
  }
}

fn turn_screen(market: Market) -> Text {
  """

    {show(market, :map)}

    {reports.your_lots(market)}
    {reports.next_moves(market)}
    Coins: {layout.per_player(market.purses)}
    {status(market)}
    """
}

// Rivals buy after the player's last turn, so this is the only chance to see the whole record.
fn final_screen(market: Market) -> Text {
  """

    === Sales record ===
    {show(market, :sales)}

    {show(market, :map)}

    === Final fortunes ===
    {show(market, :fortunes)}
    {reports.verdict(market)}
    """
}

// The status line, below any notice of debt.
fn status(market: Market) -> Text {
  notice: Text = match debts.standing(market) {
    :safe => ""
    :could_owe(debt) => "Warning: as things stand, you could end this tide {debt} in debt.\n"
    :out => "You have no land and are in debt, so you're out. Type end to watch, or quit.\n"
  }

  dive = if market.signal == :rise { "" } else { " A DIVE IS COMING." }
  "{notice}Tide {market.tide()}: coins {market.coins(:you)}, rent {market.income(:you)}, tax {market.tax(:you)}.{dive} Your move?"
}
