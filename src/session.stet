// The conversation with the player: a line comes in, and some lines go out. The words are all
// in src/screens.stet and the modules that it names.
import ./commands
import ./dealing { is_priced_as_ordered }
import ./history { History }
import ./market { Market }
import ./narration
import ./reports { status }
import ./screens

pub type Session { history: History, has_quit: Bool = false }

pub fn Session.new(seed: Int) -> Session { Session { history: History(seed) } }

pub fn Session.market(self) -> read Market { @history.game.market }

pub fn Session.is_over(self) -> Bool { @has_quit or @market().is_over() }

pub fn Session.greeting(self) -> Text { screens.greeting(@market()) }

pub fn Session.respond(edit self, line: Str) -> Text {
  require not @is_over()

  // The player's turn lasts until they type `end`, and their next is in the very next tide.
  claim if commands.parse(line) returns :end_turn {
    @market().tide() == (old self).market().tide() + 1
  } else {
    @market().turn == (old self).market().turn
  }

  // A mistyped line does nothing, and nor does a blank one or a look at the game.
  claim if commands.parse(line) fails _ { self == old self }
  claim if commands.parse(line) returns :nothing | :show(_) { self == old self }

  // A look at the game is made from the public market alone.
  claim if commands.parse(line) returns :show(view) { result == screens.show(@market(), view) }

  // Any other reply that asks for a move ends with the status of the market as it now is. So what
  // it says of debt is never stale, and uses no secret.
  claim if commands.parse(line) returns :act(_) | :undo | :end_turn | :nothing {
    @is_over() or result.ends_with(status(@market()))
  }

  // A line of actions either changes nothing, or is the next to be undone.
  claim if commands.parse(line) returns :act(_) {
    self == old self or @history.is_one_line_after(old @history)
  }

  // It leaves no stale price, and changes no lot that it didn't name.
  claim if commands.parse(line) returns :act(orders) {
    is_priced_as_ordered((old self).market(), orders, @market())
  }

  // `undo` goes back to the game before the latest such line, if there's been one since `end`.
  claim if commands.parse(line) returns :undo {
    if (old @history).can_undo() {
      (old @history).is_one_line_after(@history)
    } else {
      self == old self
    }
  }

  claim if commands.parse(line) returns :end_turn { not @history.can_undo() }

  // Only `quit` leaves a mark outside the history.
  claim @has_quit == (commands.parse(line) returns :quit)

  command = commands.parse(line) catch mistake { return narration.explain_mistake(mistake) }
  match command {
    :act(orders) => narration.describe_attempts(@history.act(orders)) + status(@market())
    :undo => @undo()
    :show(view) => screens.show(@market(), view)
    :end_turn => @end_turn()
    :quit => @quit()
    :nothing => status(@market())
  }
}

fn Session.undo(edit self) -> Text {
  actions = @history.undo() else return "{narration.nothing_to_undo}\n{status(@market())}"
  narration.describe_undo(actions) + status(@market())
}

fn Session.end_turn(edit self) -> Text {
  news = narration.narrate(@history.end_turn())
  market = @market()
  "{news}\n{if market.is_over() { screens.ending(market) } else { screens.your_turn(market) }}"
}

pub fn Session.quit(edit self) -> Text {
  @has_quit = true
  screens.farewell(@market())
}
