// Takes turns in the public market. The limits in package.stet keep the turtle out of here.
import ./market { Action, Lot, Market, Player, Reckoning, Signal }
import ./rivals
import ./rulebook { has_no_needless_last_price, is_allowed, is_outcome }

// An action that went ahead. `lot` is as it was before.
pub data Move { player: Player, action: Action, lot: Lot }

// What to tell the player.
pub type Event = acted(Move) | tide_ended(Reckoning) | tide_began(tide: Int, signal: Signal)

// The player and the rivals all act through this.
pub fn act(edit market: Market, action: Action) -> Move {
  claim succeeds == is_allowed(old market, action)
  claim if succeeds { is_outcome(old market, action, market) } else { market == old market }
  claim if succeeds { reports_action(result, old market, action) }

  before = market.lots[action.plate]
  market.act(action)
  Move { player: market.mover(), action, lot: before else panic("an action needs a lot") }
}

// The move says who did what, and to which lot.
pub spec fn reports_action(move: Move, before: Market, action: Action) -> Bool {
  before.lots[action.plate] is some(lot) and move == Move { player: before.mover(), action, lot }
}

// What the rival whose turn it is will do, or none on the player's turn.
fn rival_plan(market: Market) -> List<Action>? {
  (try rivals.temperament_of(market.mover())).plan(market)
}

// Plays the turn of the rival who is to move. Returns none on the player's turn.
pub fn play_rival(edit market: Market) -> List<Event>? {
  claim (result is none) == ((old market).mover() == :you)
  claim if result is none { market == old market }
  claim market.turn == old market.turn and market.signal == old market.signal

  // The events are the rival's whole plan, in order.
  claim if result is some(events) {
    rival_plan(old market) is some(plan)
      and events.size == plan.size
      and every at, event in events {
        event is :acted(move) and move.player == market.mover() and move.action == plan[at]
      }
  }

  // They're all that happens to the market, and each is true.
  claim if result is some(events) { replayed(old market, events) == market }

  claim has_no_needless_last_price(market)

  plan = try rival_plan(market)
  var events = List<Event>()
  for done, action in plan {
    invariant replayed(old market, events) == market
    invariant rivals.after_actions(old market, plan[..done]) == market

    move = act(edit market, action) catch _ { panic("a rival's plan is legal") }
    events.push(:acted(move))
  }

  events
}

// The market after these actions, or none if one of them couldn't have happened as it's reported.
spec fn replayed(start: Market, events: [Event]) -> Market? {
  latest = events.last() else return start
  after_event(try replayed(start, events[..events.size - 1]), latest)
}

fn after_event(market: Market, event: Event) -> Market? {
  :acted(move) = event else return none
  var after = copy market
  report = act(edit after, move.action) catch _ { return none }
  if report == move { after } else { none }
}
