// A whole game: the public market, the secret turtle and the rivals' turns.
import random
import ./market { Action, Lot, Market, Player, Reckoning, Signal }
import ./rivals
import ./rulebook { is_allowed, is_outcome }
import ./shell
import ./turtle { Turtle }

pub type Game { pub readonly market: Market, turtle: Turtle }

// What to tell the player. `lot` is as it was before the action.
pub type Event =
  | acted(player: Player, action: Action, lot: Lot)
  | tide_ended(Reckoning)
  | tide_began(tide: Int, signal: Signal)

pub fn Game.new(seed: Int) -> Game {
  // With separate streams, the shell that everyone sees is no clue to the dives.
  var shell_rng = random.stream(seed, 0), turtle_rng = random.stream(seed, 1)
  Game { market: Market(shell.random_heights(edit shell_rng)), turtle: Turtle.new(edit turtle_rng) }
}

// The player and the rivals all act through this.
pub fn Game.act(edit self, action: Action) -> Event {
  // Only the rules decide what comes of an action. The turtle has no say, and isn't changed.
  claim succeeds == is_allowed(old @market, action)
  claim if succeeds { is_outcome(old @market, action, @market) } else { @market == old @market }
  claim @turtle == old @turtle

  // The report says who did what, and to which lot.
  claim if succeeds {
    (old @market).lots[action.plate] is some(lot)
      and result == :acted((old @market).mover(), action, lot)
  }

  before = @market.lots[action.plate]
  @market.act(action)
  :acted(@market.mover(), action, before else panic("an action needs a lot"))
}

// What the rival whose turn it is will do, or none on the player's turn.
pub fn Game.rival_plan(self) -> List<Action>? {
  (try rivals.temperament_of(@market.mover())).plan(@market)
}

// Whatever the turtle has in store, a rival plays the same way in the same market.
pub proof fn rivals_know_no_secret(a: Game, b: Game) {
  require a.market == b.market

  claim a.rival_plan() == b.rival_plan()
}

// Ends the player's turn, and plays on until their next one or the end of the game.
pub fn Game.end_turn(edit self) -> List<Event> {
  require not @market.is_over()

  var events = List<Event>()
  loop {
    if @market.end_turn(@turtle.whim_at_end_of(@market.tide())) is some(reckoning) {
      events.push(:tide_ended(reckoning))
      if @market.is_over() { return events }
      events.push(:tide_began(@market.tide(), @market.signal))
    }

    plan = @rival_plan() else return events
    for action in plan {
      events.push(@act(action) catch _ { panic("a rival's plan is legal") })
    }
  }
}
