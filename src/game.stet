// A whole game: the public market, the secret turtle and the rivals' turns.
import random
import ./fair_play
import ./market { Action, Market, Whim, mover_at }
import ./rulebook { is_allowed, is_outcome }
import ./shell
import ./turns { Event, Move, reports_action }
import ./turtle { Turtle }

pub type Game { pub readonly market: Market, turtle: Turtle }
  // The player can never act for a rival.
  claim @market.is_over() or @market.mover() == :you

pub fn Game.new(seed: Int) -> Game {
  claim result.market.turn == 0 and result.market.signal == :rise

  // The market starts with nothing in it but the shell, so nothing of the turtle's.
  claim identical(result.market, Market(result.market.heights))

  // With separate streams, the shell is no clue to the dives, short of searching the seeds.
  var shell_rng = random.stream(seed, 0), turtle_rng = random.stream(seed, 1)
  Game { market: Market(shell.random_heights(edit shell_rng)), turtle: Turtle.new(edit turtle_rng) }
}

pub fn Game.act(edit self, action: Action) -> Move {
  // Only the rules decide what comes of an action. The turtle has no say, and isn't changed.
  claim succeeds == is_allowed(old @market, action)
  claim if succeeds { is_outcome(old @market, action, @market) } else { @market == old @market }
  claim @turtle == old @turtle
  claim if succeeds { reports_action(result, old @market, action) }

  turns.act(edit @market, action)
}

fn Game.coming_whim(self) -> Whim {
  require not @market.is_over()

  @turtle.whim_at_end_of(@market.tide())
}

// Ends the player's turn, and plays on until their next one or the end of the game.
pub fn Game.end_turn(edit self) -> List<Event> {
  require not @market.is_over()

  // Each rival plays out their whole turn, and the player is told all that happens, in order.
  claim fair_play.leads_to(old @market, old @coming_whim(), @market, result)

  // Just one tide ends, so the player has a turn in every tide too.
  claim @market.tide() == old @market.tide() + 1
  claim @turtle == old @turtle

  // The player is told the turtle's signal, and no other. It's the one that the rivals act on.
  claim @market.signal == (old @coming_whim()).next_signal
  claim @market.is_over() or result.has(:tide_began(@market.tide(), @market.signal))
  claim every event in result {
    if event is :tide_began(tide, signal) { tide == @market.tide() and signal == @market.signal }
  }

  whim = @coming_whim()
  var events = List<Event>()
  loop {
    invariant not @market.is_over()
    invariant old @market.turn <= @market.turn and @market.tide() <= old @market.tide() + 1
    invariant every turn in old @market.turn + 1..=@market.turn { mover_at(turn) != :you }
    invariant fair_play.leads_to(old @market, whim, @market, events)
    invariant if @market.tide() > old @market.tide() {
      @market.signal == whim.next_signal and events.has(:tide_began(@market.tide(), @market.signal))
    }

    invariant every event in events {
      if event is :tide_began(tide, signal) {
        tide == old @market.tide() + 1 and signal == whim.next_signal
      }
    }

    if @market.end_turn(whim) is some(reckoning) {
      prove @market.tide() == old @market.tide() + 1
      events.push(:tide_ended(reckoning))
      if @market.is_over() { return events }
      events.push(:tide_began(@market.tide(), @market.signal))
    }

    events.append(turns.play_rival(edit @market) else return events)
  }
}

// Ends the player's turn in two games that differ only in their turtles. Nothing calls this.
pub fn rivals_know_no_secret(edit a: Game, edit b: Game) -> ProofOnly<Bool> {
  require not a.market.is_over()
  proved require identical(a.market, b.market)

  // The rivals do the same until the tide ends. If both turtles then make the same move and give
  // the same signal, they go on doing the same, whatever else the turtles have in store.
  claim result

  spec start = a.market
  (a_whim, b_whim) = (a.coming_whim(), b.coming_whim())
  (a_events, b_events) = (a.end_turn(), b.end_turn())
  proof fair_play.plays_agree(
    start,
    a_whim,
    a.market.turn - start.turn,
    b_whim,
    b.market.turn - start.turn,
  )

  // Comparing whole whims would let off any secret that's later added to one.
  spec is_same_move =
    a_whim.goes_deeper == b_whim.goes_deeper and a_whim.next_signal == b_whim.next_signal
  proof_only(
    fair_play.agree_until_tide_ends(a_events, b_events)
      and (not is_same_move or (a_events == b_events and a.market == b.market))
  )
}
